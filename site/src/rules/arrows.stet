// The places in memory, the arrows between them, and what it means for a root to reach a box.

pub const capacity = 32

// A space on the floor, which can hold one box.
pub type Space = Int where 0 <= it < capacity

pub const all_spaces: List<Space> = List.filled_by(capacity, space => Space(space))

pub type Root = stack | globals | threads

// Arrows start from roots and from boxes, each of which has two fields to keep one in.
pub type Holder = root(Root) | box(Space)
pub type Field = next | ref
pub data Pointer { holder: Holder, field: Field }

// A weak arrow points at a box, but is never part of a chain or a ring.
pub data Arrow { from: Pointer, to: Space, is_weak: Bool = false }

// Whether these are ordinary arrows that start at a root and lead, each from the end of the last,
// to `space`.
pub spec fn is_chain(arrows: [Arrow], chain: [Arrow], space: Space) -> Bool {
  chain.size > 0
    and chain[0].from.holder is :root(_)
    and (every i in 1..chain.size { chain[i].from.holder == :box(chain[i - 1].to) })
    and chain[chain.size - 1].to == space
    and (every arrow in chain { arrows.has(arrow) and not arrow.is_weak })
}

// This is the definition that every claim about live boxes and garbage rests on.
pub spec fn is_reachable(arrows: [Arrow], space: Space) -> Bool {
  any chain: List<Arrow> { is_chain(arrows, chain, space) }
}

// Whether this is a root, or a box that a root reaches.
pub spec fn is_rooted(arrows: [Arrow], holder: Holder) -> Bool {
  if holder is :box(space) { is_reachable(arrows, space) } else { true }
}

// Take all of the weak arrows away, and just the same boxes are live.
pub proof fn weak_arrows_keep_nothing_alive(arrows: [Arrow], space: Space) {
  claim is_reachable(arrows, space)
    == is_reachable(arrows.filter(arrow => not arrow.is_weak), space)
}

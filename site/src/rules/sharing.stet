// A box is shared if more than one chain leads to it. Going around a ring doesn't make another.
import ./arrows { Arrow, Space, is_chain }
import ./memory { Memory, Statement }
import ./tracing { Chains, chain_to, is_held }

// Whether this is a chain to that space which visits no box twice.
spec fn is_direct(arrows: [Arrow], chain: [Arrow], space: Space) -> Bool {
  is_chain(arrows, chain, space) and every later in 0..chain.size {
    every earlier in 0..later { chain[earlier].to != chain[later].to }
  }
}

// Whether no box has two such chains.
pub spec fn is_unshared(arrows: [Arrow]) -> Bool {
  every space: Space {
    every one: List<Arrow> {
      every other: List<Arrow> {
        if is_direct(arrows, one, space) and is_direct(arrows, other, space) { one == other }
      }
    }
  }
}

// Whether a floor that has no shared box would still have none after this statement. Only an
// ordinary link or a cache hit can give a box a second chain.
pub fn shares_nothing(memory: Memory, statement: Statement) -> Bool {
  match statement {
    :link(from, to) | :cache_hit(from, to) =>
      has_no_shared_box(relinked(memory.arrows, Arrow { from, to }))
    :allocate(_, _, _) | :weak_link(_, _) | :unlink(_) => true
  }
}

fn relinked(arrows: [Arrow], link: Arrow) -> List<Arrow> {
  claim every arrow: Arrow {
    result.has(arrow) == (arrow == link or (arrows.has(arrow) and arrow.from != link.from))
  }

  arrows.filter(arrow => arrow.from != link.from) + [link]
}

fn has_no_shared_box(arrows: [Arrow]) -> Bool {
  claim if result { is_unshared(arrows) }

  chains = tracing.trace_roots(arrows)
  if not arrows.all(arrow => is_no_shortcut(chains, arrow)) { return false }
  prove every space: Space {
    every chain: List<Arrow> {
      if is_direct(arrows, chain, space) { chains.get(space) == chain }
    }
  } by {
    was_traced(arrows, chains, chain, space)
  }

  true
}

// Whether this arrow is weak or garbage, points back along its own chain, or ends its box's chain.
fn is_no_shortcut(chains: Chains, arrow: Arrow) -> Bool {
  chain = chain_to(chains, arrow.from.holder)
  arrow.is_weak
    or not is_held(chains, arrow.from.holder)
    or chain.any(earlier => earlier.to == arrow.to)
    or chains.get(arrow.to) == chain + [arrow]
}

// If every arrow is one of those, the only direct chain to a box is the one that tracing found.
proof fn was_traced(arrows: [Arrow], chains: Chains, chain: [Arrow], space: Space) {
  require is_direct(arrows, chain, space)
  require every arrow in arrows { is_no_shortcut(chains, arrow) }
  claim chains.get(space) == chain

  last = chain.size - 1
  if last > 0 {
    was_traced(arrows, chains, chain[..last], chain[last - 1].to)
  }
}

pub proof fn stays_unshared(before: Memory, statement: Statement, after: [Arrow]) {
  require before.allows(statement) and shares_nothing(before, statement)
  require is_unshared(before.arrows)
  require every arrow in after {
    if arrow.from == statement.pointer() {
      statement.arrow() == arrow
    } else {
      before.arrows.has(arrow)
    }
  }

  claim is_unshared(after)

  match statement {
    :allocate(from, to, _) => leaf_is_unshared(before.arrows, Arrow { from, to }, after)
    :link(from, to) | :cache_hit(from, to) =>
      fewer_are_unshared(relinked(before.arrows, Arrow { from, to }), after)
    :weak_link(_, _) | :unlink(_) => fewer_are_unshared(before.arrows, after)
  }
}

// Taking arrows away, or adding weak ones, makes no new chain.
proof fn fewer_are_unshared(arrows: [Arrow], fewer: [Arrow]) {
  require is_unshared(arrows) and every arrow in fewer { arrow.is_weak or arrows.has(arrow) }
  claim is_unshared(fewer)
}

// The one arrow to a new box can only come last in a chain.
proof fn leaf_is_unshared(before: [Arrow], leaf: Arrow, after: [Arrow]) {
  require is_unshared(before) and every arrow in after { arrow == leaf or before.has(arrow) }
  require every arrow in before { arrow.to != leaf.to }
  require every arrow in after { arrow.from.holder != :box(leaf.to) }
  claim is_unshared(after)

  prove every space: Space {
    every one: List<Arrow> {
      every other: List<Arrow> {
        if is_direct(after, one, space) and is_direct(after, other, space) { one == other }
      }
    }
  } by {
    was_there_before(before, leaf, after, one, space)
    was_there_before(before, leaf, after, other, space)
  }
}

// So any other chain was already there, and so was the rest of one that ends with that arrow.
proof fn was_there_before(
  before: [Arrow],
  leaf: Arrow,
  after: [Arrow],
  chain: [Arrow],
  end: Space,
) {
  require is_direct(after, chain, end)
    and every arrow in after { arrow == leaf or before.has(arrow) }
  require every arrow in before { arrow.to != leaf.to }
  require every arrow in after { arrow.from.holder != :box(leaf.to) }
  claim if end != leaf.to {
    is_direct(before, chain, end)
  } else if leaf.from.holder is :box(parent) {
    chain[chain.size - 1] == leaf and is_direct(before, chain[..chain.size - 1], parent)
  } else {
    chain == [leaf]
  }

  prove every i in 1..chain.size { chain[i - 1] != leaf }
}

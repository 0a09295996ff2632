// The boxes on the floor and the arrows between them. The fields of a Memory can only be written
// here, so neither the program nor the sweeper can break its rules.
import ./arrows { Arrow, Holder, Pointer, Space, capacity, is_chain, is_reachable, is_rooted }
import ./tracing { Chains, are_chains, is_closed, is_held, spaces_of }

const most_weak_arrows = 6

pub type Memory {
  // The name of the box in each space that's in use.
  pub readonly boxes: Map<Space, Text>,
  pub readonly free: Set<Space>,
  // The oldest comes first. One that's weakened where it lies counts as new.
  pub readonly arrows: List<Arrow>,
  // What tracing the arrows found, which is kept because it's asked for in every frame.
  pub readonly chains: Chains,
}
  // Each space is either used or free, and the two counts add up to the same total.
  claim every space: Space { @boxes.has(space) != @free.has(space) }
  claim @boxes.size + @free.size == capacity
  // No arrow starts or ends at an empty space.
  claim every arrow in @arrows {
    @boxes.has(arrow.to) and is_present(@boxes, arrow.from.holder)
  }
  // A field holds one arrow at most.
  claim every later in 0..@arrows.size {
    every earlier in 0..later { @arrows[earlier].from != @arrows[later].from }
  }
  claim @arrows.count(arrow => arrow.is_weak) <= 6
  claim are_chains(@arrows, @chains) and is_closed(@arrows, spaces_of(@chains))

spec fn is_present(boxes: Map<Space, Text>, holder: Holder) -> Bool {
  match holder {
    :root(_) => true
    :box(space) => boxes.has(space)
  }
}

pub fn Memory.new() -> Memory {
  claim result.boxes.is_empty()

  var free = Set<Space>()
  for space in 0..capacity { free.add(space) }
  Memory { boxes: Map(), free, arrows: [], chains: Chains() }
}

pub fn Memory.is_live(self, space: Space) -> Bool {
  claim result == is_reachable(@arrows, space)

  proof tracing.closed_has_all(@arrows, spaces_of(@chains))
  @chains.has(space)
}

pub fn Memory.is_garbage(self, space: Space) -> Bool {
  claim result == (@boxes.has(space) and not is_reachable(@arrows, space))

  @boxes.has(space) and not @is_live(space)
}

pub fn Memory.garbage(self) -> List<Space> {
  claim every space: Space { result.has(space) == @is_garbage(space) }

  @boxes.keys().filter(space => @is_garbage(space))
}

pub fn Memory.arrow_in(self, pointer: Pointer) -> Arrow? {
  claim every arrow: Arrow {
    (result == arrow) == (@arrows.has(arrow) and arrow.from == pointer)
  }

  @arrows.first_where(arrow => arrow.from == pointer)
}

// The fields of roots and live boxes that point weakly at this box.
pub fn Memory.weak_pointers_to(self, space: Space) -> List<Pointer> {
  claim every from: Pointer {
    result.has(from)
      == (@arrows.has(Arrow { from, to: space, is_weak: true }) and is_rooted(@arrows, from.holder))
  }

  proof tracing.closed_has_all(@arrows, spaces_of(@chains))
  @arrows
    .filter(arrow => arrow.is_weak and arrow.to == space and is_held(@chains, arrow.from.holder))
    .map(arrow => arrow.from)
}

pub fn Memory.is_decoy(self, space: Space) -> Bool {
  @is_garbage(space) and not @weak_pointers_to(space).is_empty()
}

pub fn Memory.name_of(self, holder: Holder) -> Text {
  match holder {
    :root(root) => root.name
    :box(space) => @boxes.get(space) else panic("there's no box in that space")
  }
}

// All that the program can do to memory.
pub type Statement =
  | allocate(pointer: Pointer, space: Space, name: Text)
  | link(pointer: Pointer, space: Space)
  | weak_link(pointer: Pointer, space: Space)
  | cache_hit(pointer: Pointer, space: Space)  // This makes a weak arrow ordinary.
  | unlink(pointer: Pointer)

pub fn Statement.pointer(self) -> Pointer {
  match self {
    :allocate(pointer, _, _) | :unlink(pointer) => pointer
    :link(pointer, _) | :weak_link(pointer, _) | :cache_hit(pointer, _) => pointer
  }
}

// The arrow that it leaves in its pointer.
pub fn Statement.arrow(self) -> Arrow? {
  match self {
    :allocate(from, to, _) | :link(from, to) | :cache_hit(from, to) => Arrow { from, to }
    :weak_link(from, to) => Arrow { from, to, is_weak: true }
    :unlink(_) => none
  }
}

// Losing a weak arrow strands nothing, so it doesn't count as a cut.
pub fn Memory.arrow_cut_by(self, statement: Statement) -> Arrow? {
  claim every arrow: Arrow {
    (result == arrow)
      == (@arrows.has(arrow) and arrow.from == statement.pointer() and not arrow.is_weak)
  }

  arrow = try @arrow_in(statement.pointer())
  if arrow.is_weak { none } else { arrow }
}

// A program can only name what it can reach, so garbage is as good as gone to it.
pub fn Memory.allows(self, statement: Statement) -> Bool {
  claim result == match statement {
    :allocate(pointer, space, _) => is_rooted(@arrows, pointer.holder) and not @boxes.has(space)
    :link(pointer, space) => is_rooted(@arrows, pointer.holder) and is_reachable(@arrows, space)
    :weak_link(pointer, space) => is_rooted(@arrows, pointer.holder)
      and is_reachable(@arrows, space)
      and pointer.holder != :box(space)
      and @arrows.count(arrow => arrow.is_weak and arrow.from != pointer) < 6
    :cache_hit(pointer, space) => is_rooted(@arrows, pointer.holder)
      and is_reachable(@arrows, space)
      and @arrows.has(Arrow { from: pointer, to: space, is_weak: true })
    :unlink(pointer) => is_rooted(@arrows, pointer.holder)
  }

  proof tracing.closed_has_all(@arrows, spaces_of(@chains))
  match statement {
    :allocate(pointer, space, _) => is_held(@chains, pointer.holder) and @free.has(space)
    :link(pointer, space) => is_held(@chains, pointer.holder) and @chains.has(space)
    :weak_link(pointer, space) => is_held(@chains, pointer.holder)
      and @chains.has(space)
      and pointer.holder != :box(space)
      and @arrows.count(arrow => arrow.is_weak and arrow.from != pointer) < most_weak_arrows
    :cache_hit(pointer, space) => is_held(@chains, pointer.holder)
      and @chains.has(space)
      and @arrows.has(Arrow { from: pointer, to: space, is_weak: true })
    :unlink(pointer) => is_held(@chains, pointer.holder)
  }
}

// Carries out a statement, or returns false if it isn't allowed.
pub fn Memory.run(edit self, statement: Statement) -> Bool {
  claim result == (old self).allows(statement)
  claim if result { has_done(old self, self, statement) } else { identical(self, old self) }

  // No new arrow leads to garbage, and a box that was once safe to sweep stays safe.
  claim every arrow in @arrows {
    (old @arrows).has(arrow) or not (old self).is_garbage(arrow.to)
  }

  claim every space: Space {
    if (old self).is_garbage(space) { @is_garbage(space) }
  }

  // The arrows stay in order of age.
  claim if result {
    kept = (old @arrows).filter(arrow => arrow.from != statement.pointer())
    if statement.arrow() is some(arrow) { @arrows == kept + [arrow] } else { @arrows == kept }
  }

  claim if result and statement is :cache_hit(from, to) {
    has_only_taken_arrow(old self, self, from, to)
  }

  if not @allows(statement) { return false }

  // The only spaces that can be live afterward are those that are now, and a new box's.
  spec var candidates = spaces_of(@chains)
  @arrows.retain(arrow => arrow.from != statement.pointer())
  if statement.arrow() is some(arrow) { @arrows.push(arrow) }
  if statement is :allocate(_, space, name) {
    _ = @free.swap_remove(space)
    @boxes[space] = name
    spec candidates = candidates.with_key(space)
  }

  proof tracing.closed_has_all(@arrows, candidates)
  @chains = tracing.trace_roots(@arrows)
  true
}

// A statement sets its own pointer and no other, and adds no box but the one that it allocates.
spec fn has_done(before: Memory, after: Memory, statement: Statement) -> Bool {
  are_arrows_right = every arrow: Arrow {
    after.arrows.has(arrow) == match statement {
      :allocate(pointer, to, _) | :link(pointer, to) | :cache_hit(pointer, to)
        if pointer == arrow.from => to == arrow.to and not arrow.is_weak
      :weak_link(pointer, to) if pointer == arrow.from => to == arrow.to and arrow.is_weak
      :unlink(pointer) if pointer == arrow.from => false
      else => before.arrows.has(arrow)
    }
  }

  are_boxes_right = every space: Space {
    after.boxes.get(space) == match statement {
      :allocate(_, new_space, name) if new_space == space => some(name)
      else => before.boxes.get(space)
    }
  }

  are_arrows_right and are_boxes_right
}

// A hit changes just one arrow. It adds or removes no box, and just the same ones are live.
spec fn has_only_taken_arrow(before: Memory, after: Memory, from: Pointer, to: Space) -> Bool {
  (weak, ordinary) = (Arrow { from, to, is_weak: true }, Arrow { from, to })
  before.arrows.has(weak)
    and (every arrow: Arrow {
      after.arrows.has(arrow) == (arrow == ordinary or (arrow != weak and before.arrows.has(arrow)))
    })
    and identical(after.boxes, before.boxes)
    and (every space: Space { after.is_live(space) == before.is_live(space) })
}

pub type Sweep = nothing_there | collected | needed(chain: List<Arrow>)

// Frees a garbage box. A live one stays, and the result has a chain that needs it.
pub fn Memory.sweep(edit self, space: Space) -> Sweep {
  claim (result is :collected) == (old self).is_garbage(space)
  claim (result is :needed(_)) == (old self).is_live(space)
  claim if result is :needed(chain) { is_chain(@arrows, chain, space) }
  claim if result is :collected { @free.has(space) } else { identical(self, old self) }

  // Sweeping costs the program nothing that it could still use.
  claim every other: Space { @is_live(other) == (old self).is_live(other) }
  claim every other: Space {
    other == space or @boxes.get(other) == (old @boxes).get(other)
  }

  // A box takes its own arrows with it, and no others. The rest stay in order of age.
  claim if result is :collected {
    @arrows == (old @arrows).filter(arrow => arrow.to != space and arrow.from.holder != :box(space))
  }

  if @chains.get(space) is some(chain) { return :needed(chain) }
  if @boxes.swap_remove(space) is none { return :nothing_there }
  proof tracing.chains_avoid(@arrows, @chains, space)
  @free.add(space)
  @arrows.retain(arrow => arrow.to != space and arrow.from.holder != :box(space))
  :collected
}

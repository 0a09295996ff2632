// The made-up program. It only proposes statements, and Memory.run decides whether they're allowed.
import random { Rng }
import ./arrows { Arrow, Field, Holder, Pointer, Root, Space, is_reachable, is_rooted }
import ./clutter
import ./memory { Memory, Statement }
import ./rings
import ./sharing
import ./sweeper { Sweeper }
import ./tracing

// What sort of program it is. It grows until it has about `live_boxes`, and then drops some. The
// F64s say how often it makes each of the other moves, where a 1 is about as often as it grows. A
// program with no habit of sharing never gives a box a second chain, whatever the move, and one
// with no habit of weak arrows never makes one.
pub data Habits {
  live_boxes: Int,
  does_branch: Bool = true,
  rings: F64 = 0.0,
  sharing: F64 = 0.0,
  moving: F64 = 0.0,
  weak_arrows: F64 = 0.0,
  has_cache_hits: Bool = false,
}

const statements_per_hit = 10

pub type Program {
  rng: Rng,
  // How many statements it has chosen since cache hits began.
  pub readonly statements_counted: Int,
}

type Move =
  | grow        // Adds a box.
  | drop        // Cuts an arrow that some boxes depend on.
  | close_ring  // Points back at a box that's earlier in the same chain.
  | share       // Gives a box a second way to be reached.
  | bluff       // Cuts an arrow that nothing depends on.
  | swing       // Moves an arrow to another box.
  | glance      // Points weakly at a box, which stays live.
  | weaken      // Makes an arrow weak where it lies.

// The lower its cost, the likelier a statement is to be chosen.
type Option { statement: Statement, cost: F64 }

const names: List<Text> = """
  user cart tea page font job log temp ping pong echo mug jam song map key tag row blob node
  file task icon mail cat dog duck taco todo foo bar baz quux list tree leaf path sock cron lock
  """.words()
  .list()
  .map(word => copy word)

pub fn Program.new(seed: Int, statements_counted: Int) -> Program {
  Program { rng: random.new(seed), statements_counted }
}

pub fn Program.next_statement(
  edit self,
  memory: Memory,
  habits: Habits,
  sweeper: Sweeper,
) -> Statement {
  // Once it has cache hits, each tenth statement is one if there's an arrow to take.
  claim @statements_counted == old @statements_counted + if habits.has_cache_hits { 1 } else { 0 }
  claim (result is :cache_hit(_, _))
    == (habits.has_cache_hits
      and @statements_counted % 10 == 0
      and has_arrow_to_take(memory.arrows))
  claim if result is :cache_hit(_, _) { takes_oldest(memory.arrows, result) }

  // A hit keeps the rules that any other statement does.
  claim memory.allows(result)
  claim if result is :allocate(_, space, _) { sweeper.is_clear_of(space) }
  claim if clutter.are_distinct(memory.arrows) { clutter.is_legible(memory, result) }
  claim habits.sharing > 0.0 or habits.has_cache_hits or sharing.shares_nothing(memory, result)
  claim habits.weak_arrows > 0.0 or result is not :weak_link(_, _)
  claim not is_idle(memory, result) or every space: Space { not memory.is_live(space) }

  if habits.has_cache_hits {
    @statements_counted += 1
    is_hit_due = @statements_counted % statements_per_hit == 0
    if is_hit_due and propose_hit(memory) is some(hit) { return hit }
  }

  propose(edit @rng, memory, habits, sweeper)
}

// However full the floor is, it has something to run.
fn propose(edit rng: Rng, memory: Memory, habits: Habits, sweeper: Sweeper) -> Statement {
  claim memory.allows(result)
  claim if result is :allocate(_, space, _) { sweeper.is_clear_of(space) }
  claim clutter.is_legible(memory, result)
  claim habits.sharing > 0.0 or sharing.shares_nothing(memory, result)
  claim habits.weak_arrows > 0.0 or result is not :weak_link(_, _)
  claim result is not :cache_hit(_, _)
  claim not is_idle(memory, result) or every space: Space { not memory.is_live(space) }

  var weights = Move.all.map(move => weight_of(move, habits, memory.chains.size))

  // A move that can't be made just now gives its turn to another.
  while rng.weighted(weights) is some(at) {
    options = match Move.all[at] {
      :grow => ways_to_grow(memory, habits, sweeper, unused_name(edit rng, memory))
      :drop => ways_to_drop(memory, habits)
      :close_ring => ways_to_close_ring(memory, if rng.chance(0.1) { 2 } else { 3 })
      :share => ways_to_share(memory)
      :bluff => ways_to_bluff(memory)
      :swing => ways_to_swing(memory)
      :glance => ways_to_glance(memory)
      :weaken => ways_to_weaken(memory)
    }

    prove every option in options { memory.allows(option.statement) }
    prove every option in options { not is_idle(memory, option.statement) }
    fair = options.filter(option => {
      clutter.is_legible(memory, option.statement)
        and (habits.sharing > 0.0 or sharing.shares_nothing(memory, option.statement))
        and (habits.weak_arrows > 0.0 or option.statement is not :weak_link(_, _))
    })

    if cheapest(edit rng, fair) is some(statement) { return statement }
    weights[at] = 0.0
  }

  smallest_cut(memory)
}

// Takes hold of the oldest weak arrow that memory allows, which is none to garbage or from it.
fn propose_hit(memory: Memory) -> Statement? {
  claim (result is not none) == has_arrow_to_take(memory.arrows)
  claim if result is some(hit) { memory.allows(hit) and takes_oldest(memory.arrows, hit) }

  memory.arrows
    .map(arrow => Statement.cache_hit(arrow.from, arrow.to))
    .first_where(hit => memory.allows(hit))
}

spec fn can_take(arrows: [Arrow], arrow: Arrow) -> Bool {
  arrow.is_weak and is_rooted(arrows, arrow.from.holder) and is_reachable(arrows, arrow.to)
}

pub spec fn has_arrow_to_take(arrows: [Arrow]) -> Bool {
  any arrow in arrows { can_take(arrows, arrow) }
}

pub spec fn takes_oldest(arrows: [Arrow], hit: Statement) -> Bool {
  any at in 0..arrows.size {
    hit == :cache_hit(arrows[at].from, arrows[at].to)
      and can_take(arrows, arrows[at])
      and every older in 0..at { not can_take(arrows, arrows[older]) }
  }
}

// Whether this statement clears a field that's already empty.
spec fn is_idle(memory: Memory, statement: Statement) -> Bool {
  statement is :unlink(pointer) and every arrow in memory.arrows { arrow.from != pointer }
}

// A program that has no room to grow, and no other move, lets go of as little as it can. With no
// box left to let go of, all that it can do is to clear a root again.
fn smallest_cut(memory: Memory) -> Statement {
  claim result is :unlink(_) and memory.allows(result)
  claim not is_idle(memory, result) or every space: Space { not memory.is_live(space) }

  cut = used_pointers(memory).min_by(pointer => stranded_by(memory, :unlink(pointer)).size)
  :unlink(cut else Pointer { holder: :root(:stack), field: :next })
}

fn weight_of(move: Move, habits: Habits, live_boxes: Int) -> F64 {
  surplus = live_boxes - habits.live_boxes
  match move {
    :grow => if surplus < 0 { 2.0 } else if surplus < 2 { 1.0 } else { 0.0 }
    :drop => weight_of_cutting(surplus)
    :close_ring => habits.rings
    :share => habits.sharing
    :bluff => habits.sharing * 0.6
    :swing => habits.moving
    :glance => habits.weak_arrows * 0.25
    :weaken => habits.weak_arrows * weight_of_cutting(surplus)
  }
}

fn weight_of_cutting(surplus: Int) -> F64 {
  if surplus < -1 { 0.0 } else { 0.6 * F64(surplus + 2) }
}

// A little luck is added to each cost, so that the program can't be predicted.
fn cheapest(edit rng: Rng, options: [Option]) -> Statement? {
  claim (result is none) == options.is_empty()
  claim if result is some(statement) {
    any option in options { option.statement == statement }
  }

  var costs = List<(F64, Int)>()
  for at, option in options { costs.push((option.cost + 1.2 * rng.float(), at)) }
  (_, at) = try costs.min()
  options[at].statement
}

fn unused_name(edit rng: Rng, memory: Memory) -> Text {
  unused = names.filter(name => not memory.boxes.values().has(name))
  rng.choice(unused) else panic("there are more spaces than names")
}

fn ways_to_grow(memory: Memory, habits: Habits, sweeper: Sweeper, name: Str) -> List<Option> {
  claim every option in result {
    memory.allows(option.statement)
      and option.statement is :allocate(_, space, _)
      and sweeper.is_clear_of(space)
  }

  pointers = spare_pointers(memory).filter(pointer => habits.does_branch or pointer.field == :next)
  spaces = memory.free.keys().filter(space => sweeper.is_clear_of(space))
  prove every pointer in pointers { tracing.is_held(memory.chains, pointer.holder) }
  prove every space in spaces { memory.free.has(space) and sweeper.is_clear_of(space) }
  pointers.flat_map(pointer => spaces.map(space => Option {
    statement: :allocate(pointer, space, name),
    cost: clutter.of_arrow(memory, pointer.holder, space) - appeal_of(memory, pointer),
  }))
}

// Long chains make better puzzles than bushes do, but no root should stand idle.
fn appeal_of(memory: Memory, pointer: Pointer) -> F64 {
  match (pointer.holder, pointer.field) {
    (:root(_), :next) => 2.0
    (:root(_), :ref) => -0.5
    else => 0.25 * F64(tracing.chain_to(memory.chains, pointer.holder).size)
  }
}

// The best cut strands about three boxes, and better still, a ring or a decoy, if the program is
// fond of those.
fn ways_to_drop(memory: Memory, habits: Habits) -> List<Option> {
  used_pointers(memory).filter_map(pointer => {
    lost = stranded_by(memory, :unlink(pointer))
    if lost.is_empty() { return none }

    // A cut that's inside a ring would leave the player none to break.
    left = memory.arrows.filter(arrow => arrow.from != pointer)
    ring_appeal = if lost.any(space => rings.is_in_ring(left, space)) { habits.rings } else { 0.0 }
    makes_decoy = left.any(arrow => {
      arrow.is_weak
        and lost.has(arrow.to)
        and not lost.any(space => arrow.from.holder == :box(space))
    })

    appeal = ring_appeal + if makes_decoy { habits.weak_arrows } else { 0.0 }
    Option { statement: :unlink(pointer), cost: 0.45 * F64((lost.size - 3).abs()) - appeal }
  })
}

fn ways_to_close_ring(memory: Memory, fewest_boxes: Int) -> List<Option> {
  links_from(memory, spare_pointers(memory), (holder, space) => {
    chain = tracing.chain_to(memory.chains, holder)
    chain.find_where(arrow => arrow.to == space) is some(at)
      and chain.size - at >= fewest_boxes
      and not rings.is_in_ring(memory.arrows, space)
  })
}

fn ways_to_share(memory: Memory) -> List<Option> {
  links_from(
    memory,
    spare_pointers(memory),
    (holder, space) => not is_before(memory, space, holder),
  )
}

fn ways_to_bluff(memory: Memory) -> List<Option> {
  used_pointers(memory)
    .filter(pointer => stranded_by(memory, :unlink(pointer)).is_empty())
    .map(pointer => Option { statement: :unlink(pointer), cost: 0.0 })
}

fn ways_to_swing(memory: Memory) -> List<Option> {
  links_from(memory, used_pointers(memory), (holder, space) => not is_before(memory, space, holder))
    .filter(option => stranded_by(memory, option.statement).size <= 4)
}

fn ways_to_glance(memory: Memory) -> List<Option> {
  links_from(memory, spare_pointers(memory), (_, _) => true)
    .filter_map(option => weakened(memory, try option.statement.arrow(), option.cost))
}

// The best one strands about two boxes. One that strands none is a bluff.
fn ways_to_weaken(memory: Memory) -> List<Option> {
  memory.arrows.filter(arrow => not arrow.is_weak).filter_map(arrow => {
    lost = stranded_by(memory, :unlink(arrow.from))
    weakened(memory, arrow, 0.45 * F64((lost.size - 2).abs()))
  })
}

// The statement that makes a weak arrow in this one's place, if memory allows that.
fn weakened(memory: Memory, arrow: Arrow, cost: F64) -> Option? {
  statement = Statement.weak_link(arrow.from, arrow.to)
  if memory.allows(statement) { Option { statement, cost } } else { none }
}

// Each way to point one of these pointers at a live box nearby, which its holder has no arrow to.
fn links_from(
  memory: Memory,
  pointers: [Pointer],
  suits: fn(Holder, Space) -> Bool,
) -> List<Option> {
  proved require every pointer in pointers { tracing.is_held(memory.chains, pointer.holder) }
  claim every option in result {
    option.statement is :link(_, _) and memory.allows(option.statement)
  }

  var options = List<Option>()
  for pointer in pointers {
    holder = pointer.holder
    for space, _ in memory.chains {
      if not clutter.is_near(holder, space) or not suits(holder, space) { continue }
      if memory.arrows.any(arrow => arrow.from.holder == holder and arrow.to == space) { continue }
      options.push(Option {
        statement: :link(pointer, space),
        cost: clutter.of_arrow(memory, holder, space),
      })
    }
  }

  options
}

// Whether the chain to this holder goes through that space.
fn is_before(memory: Memory, space: Space, holder: Holder) -> Bool {
  tracing.chain_to(memory.chains, holder).any(arrow => arrow.to == space)
}

fn stranded_by(memory: Memory, statement: Statement) -> List<Space> {
  var trial = memory
  _ = trial.run(statement)
  memory.chains.keys().filter(space => not trial.is_live(space))
}

// The first empty field of each root and live box.
fn spare_pointers(memory: Memory) -> List<Pointer> {
  claim every pointer in result { tracing.is_held(memory.chains, pointer.holder) }

  holders =
    Root.all.map(root => Holder.root(root)) + memory.chains.keys().map(space => Holder.box(space))
  holders.filter_map(holder => {
    Field.all
      .map(field => Pointer { holder, field })
      .first_where(pointer => memory.arrow_in(pointer) is none)
  })
}

fn used_pointers(memory: Memory) -> List<Pointer> {
  memory.arrows
    .map(arrow => arrow.from)
    .filter(pointer => tracing.is_held(memory.chains, pointer.holder))
}

// Which boxes and arrows are lit. While a run goes on, live boxes look just like garbage.
import ./arrows { Arrow, Space, is_reachable, is_rooted }
import ./game { Game }
import ./tracing

// A step counts the arrows from the root, so that light can be seen to travel along a chain.
pub type Light = unlit | live(step: Int) | garbage | needed(step: Int) | struck(step: Int)

pub fn of_box(game: Game, space: Space, is_revealed: Bool) -> Light {
  claim (result is :garbage) == (is_revealed and not is_reachable(game.memory.arrows, space))
  claim if result is :live(_) { is_revealed and is_reachable(game.memory.arrows, space) }
  claim if result is :unlit { not is_revealed }
  claim (result is :needed(_))
    == (game.ending is some(:crashed(struck, chain))
      and struck != space
      and chain.any(arrow => arrow.to == space))
  claim (result is :struck(_)) == (game.ending is some(:crashed(struck, _)) and struck == space)

  if game.ending is some(:crashed(struck, chain)) {
    proof tracing.chain_stays_in(
      game.memory.arrows,
      tracing.spaces_of(game.memory.chains),
      chain,
      struck,
    )
    prove game.memory.is_live(space) == game.memory.chains.has(space)
    if space == struck { return :struck(chain.size) }
    if chain.find_where(arrow => arrow.to == space) is some(at) { return :needed(at + 1) }
  }

  if not is_revealed { return :unlit }
  if not game.memory.is_live(space) { return :garbage }
  :live(tracing.chain_to(game.memory.chains, :box(space)).size)
}

pub fn of_arrow(game: Game, arrow: Arrow, is_revealed: Bool) -> Light {
  // An ordinary arrow goes by where it starts, since garbage can point at a live box. A weak one is
  // gray wherever it starts.
  claim (result is :garbage)
    == (is_revealed and (arrow.is_weak or not is_rooted(game.memory.arrows, arrow.from.holder)))
  claim if result is :live(_) {
    is_revealed and is_rooted(game.memory.arrows, arrow.from.holder)
  }

  claim if result is :unlit { not is_revealed }
  claim (result is :needed(_)) == (game.ending is some(:crashed(_, chain)) and chain.has(arrow))
  claim result is not :struck(_)

  // The chain lights up in order, from its root.
  claim if result is :needed(step) {
    game.ending is some(:crashed(_, chain)) and chain.get(step - 1) == arrow
  }

  // Whoever follows a live arrow never comes to garbage.
  claim if result is :live(_) and game.memory.arrows.has(arrow) {
    not game.memory.is_garbage(arrow.to)
  }

  proof tracing.closed_has_all(game.memory.arrows, tracing.spaces_of(game.memory.chains))
  if game.ending is some(:crashed(struck, chain)) and chain.find(arrow) is some(at) {
    proof tracing.chain_stays_in(
      game.memory.arrows,
      tracing.spaces_of(game.memory.chains),
      chain,
      struck,
    )
    return :needed(at + 1)
  }

  if not is_revealed { return :unlit }
  if arrow.is_weak or not tracing.is_held(game.memory.chains, arrow.from.holder) { return :garbage }
  :live(tracing.chain_to(game.memory.chains, arrow.from.holder).size + 1)
}

pub fn Light.step(self) -> Int {
  match self {
    :live(step) | :needed(step) | :struck(step) => step
    :unlit | :garbage => 0
  }
}

pub table Light.class(self) -> Literal {
  :unlit     => "unlit"
  :live(_)   => "live"
  :garbage   => "garbage"
  :needed(_) => "needed"
  :struck(_) => "struck"
}

// Finds the boxes that the roots reach, as the mark phase of a real collector does.
import ./arrows { Arrow, Holder, Space, capacity, is_chain, is_reachable }

// For each space that a root reaches, a chain of arrows that leads there.
pub type Chains = Map<Space, List<Arrow>>

pub fn is_held(chains: Chains, holder: Holder) -> Bool {
  match holder {
    :root(_) => true
    :box(space) => chains.has(space)
  }
}

pub spec fn spaces_of(chains: Chains) -> SpecSet<Space> { SpecSet.of(chains.keys()) }

// Whether no ordinary arrow leads from a root, or from one of these spaces, to any other space.
pub spec fn is_closed(arrows: [Arrow], spaces: SpecSet<Space>) -> Bool {
  every arrow in arrows {
    arrow.is_weak
      or spaces.has(arrow.to)
      or (arrow.from.holder is :box(from) and not spaces.has(from))
  }
}

pub spec fn are_chains(arrows: [Arrow], chains: Chains) -> Bool {
  every space, chain in chains { is_chain(arrows, chain, space) }
}

pub fn trace_roots(arrows: [Arrow]) -> Chains {
  claim every space: Space { result.has(space) == is_reachable(arrows, space) }
  claim are_chains(arrows, result) and is_closed(arrows, spaces_of(result))

  claim terminates

  var chains = Chains()
  loop {
    invariant are_chains(arrows, chains)
    decreases arrows.count(arrow => not chains.has(arrow.to))

    // Following the arrow that's nearest to a root first gives each box its shortest chain.
    frontier = arrows.filter(arrow => {
      not arrow.is_weak and is_held(chains, arrow.from.holder) and not chains.has(arrow.to)
    })

    arrow = frontier.min_by(arrow => chain_to(chains, arrow.from.holder).size) else break
    chains[arrow.to] = chain_to(chains, arrow.from.holder) + [arrow]
  }

  proof closed_has_all(arrows, spaces_of(chains))
  chains
}

// A root needs no chain, and garbage has none.
pub fn chain_to(chains: Chains, holder: Holder) -> List<Arrow> {
  match holder {
    :root(_) => []
    :box(space) => chains.get(space) else []
  }
}

// A chain can't leave a closed set of spaces.
pub proof fn chain_stays_in(arrows: [Arrow], spaces: SpecSet<Space>, chain: [Arrow], end: Space) {
  require is_closed(arrows, spaces) and is_chain(arrows, chain, end)
  claim every i in 0..chain.size { spaces.has(chain[i].to) }
}

// So a closed set has all that the roots reach.
pub proof fn closed_has_all(arrows: [Arrow], spaces: SpecSet<Space>) {
  require is_closed(arrows, spaces)
  claim every space: Space {
    if is_reachable(arrows, space) { spaces.has(space) }
  }

  prove every space: Space {
    every chain: List<Arrow> {
      if is_chain(arrows, chain, space) { spaces.has(space) }
    }
  } by {
    chain_stays_in(arrows, spaces, chain, space)
  }
}

// And no chain passes through a box that wasn't reached.
pub proof fn chains_avoid(arrows: [Arrow], chains: Chains, garbage: Space) {
  require are_chains(arrows, chains) and is_closed(arrows, spaces_of(chains))
  require not chains.has(garbage)
  claim every end, chain in chains {
    every arrow in chain { arrow.to != garbage and arrow.from.holder != :box(garbage) }
  } by {
    chain_stays_in(arrows, spaces_of(chains), chain, end)
  }
}

// Finds the boxes that the roots reach, as the mark phase of a real collector does.
import ./arrows { Arrow, Holder, Space, capacity, is_chain, is_reachable }

// For each space that a root reaches, a chain of arrows that leads there.
pub type Chains = Map<Space, List<Arrow>>

pub fn is_held(chains: Chains, holder: Holder) -> Bool {
  match holder {
    :root(_) => true
    :box(space) => chains.has(space)
  }
}

// Whether no arrow leads from a root, or from one of these spaces, to any other space.
pub spec fn is_closed(arrows: [Arrow], chains: Chains) -> Bool {
  every arrow in arrows {
    if is_held(chains, arrow.from.holder) { chains.has(arrow.to) }
  }
}

pub spec fn are_chains(arrows: [Arrow], chains: Chains) -> Bool {
  every space, chain in chains { is_chain(arrows, chain, space) }
}

pub fn trace_roots(arrows: [Arrow]) -> Chains {
  claim every space: Space { result.has(space) == is_reachable(arrows, space) }
  claim are_chains(arrows, result) and is_closed(arrows, result)

  var chains = Chains()
  loop {
    invariant are_chains(arrows, chains)

    // Following the arrow that's nearest to a root first gives each box its shortest chain.
    frontier =
      arrows.filter(arrow => is_held(chains, arrow.from.holder) and not chains.has(arrow.to))
    arrow = frontier.min_by(arrow => chain_to(chains, arrow.from.holder).size) else break
    chains[arrow.to] = chain_to(chains, arrow.from.holder) + [arrow]
  }

  proof closed_has_all(arrows, chains)
  chains
}

// A root needs no chain, and garbage has none.
pub fn chain_to(chains: Chains, holder: Holder) -> List<Arrow> {
  match holder {
    :root(_) => []
    :box(space) => chains.get(space) else []
  }
}

// A chain can't leave a closed set of spaces, so such a set has all that the roots reach.
pub proof fn closed_has_all(arrows: [Arrow], chains: Chains) {
  require is_closed(arrows, chains)
  claim every space: Space {
    if is_reachable(arrows, space) { chains.has(space) }
  }

  prove every space: Space {
    every chain: List<Arrow> {
      if is_chain(arrows, chain, space) { chains.has(space) }
    }
  } by {
    if is_chain(arrows, chain, space) {
      prove every i in 0..chain.size { chains.has(chain[i].to) }
    }
  }
}

// A ring is the garbage that counting references would never free, so the game makes much of it.
import ./arrows { Arrow, Space }

// Whether following ordinary arrows from this box can lead back to it.
pub fn is_in_ring(arrows: [Arrow], space: Space) -> Bool {
  var seen = Set<Space>(), waiting: List<Space> = [space]
  while waiting.pop() is some(current) {
    for arrow in arrows {
      if arrow.is_weak or arrow.from.holder != :box(current) or seen.has(arrow.to) { continue }
      seen.add(arrow.to)
      waiting.push(arrow.to)
    }
  }

  seen.has(space)
}

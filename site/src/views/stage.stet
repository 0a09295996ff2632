// The picture of the floor, with everything that's on it.
import ../rules/floor
import ../rules/memory { Memory }
import ./boxes { ArrowLine, Crate }
import ./scenery { Ground, Roots }

// The roots stick out of the walls by this much.
const margin = 46.0

pub view Stage(memory: Memory) {
  <svg
    viewBox="{-margin} {-margin} {floor.width + 2.0 * margin} {floor.height + 2.0 * margin}"
    role="img"
    aria-label="The memory floor"
  >
    <Ground/>
    for space, name in memory.boxes { <Crate space={space} name={name}/> }
    for arrow in memory.arrows { <ArrowLine arrow={arrow}/> }
    <Roots/>
  </svg>
}

// On a tall screen, the floor is drawn with x and y swapped. The rules know nothing of that.
import ./rules/vector { Vector }

pub var is_tall = is_portrait()

// layouts.css asks the same question, to lay out the rest of the page.
fn is_portrait() -> Bool { Window.matches_media("(orientation: portrait)") }

task follow_resizes {
  loop {
    await Window.wait_for(["resize"])
    @is_tall = is_portrait()
  }
}

// Turns a vector on the screen into one on the floor, or the other way around.
pub fn oriented(vector: Vector) -> Vector {
  if @is_tall { Vector { x: vector.y, y: vector.x } } else { vector }
}

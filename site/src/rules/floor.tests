import ./arrows { Root, all_spaces }

test "every arrow that there could be has its cross on its line, clear of every space and root" {
  holders = Root.all.map(root => Holder.root(root)) + all_spaces.map(space => Holder.box(space))
  for from in holders {
    for to in all_spaces {
      if from == :box(to) { continue }
      (start, end, cross) = (position(from), center(to), place_for_cross(from, to))
      detour = start.distance_to(cross) + cross.distance_to(end) - start.distance_to(end)
      expect detour < 0.000001
      expect holders.all(holder => is_clear(cross, holder))

      // It leaves the middle only if it has to, and then for the nearest lane.
      middle = (start + end) / 2.0
      expect cross == middle or not holders.all(holder => is_clear(middle, holder))
      expect (cross.x - middle.x).abs() < 65.1 and (cross.y - middle.y).abs() < 65.1
    }
  }
}

fn is_clear(point: Vector, holder: Holder) -> Bool {
  (point.x - position(holder).x).abs() > 64.9 or (point.y - position(holder).y).abs() > 64.9
}

expect all_spaces.all(space => is_clear(place_for_cross(:box(space), space), :box(space)))

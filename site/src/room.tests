type Position = Int where -3 <= it <= 14
type Length = Int where 1 <= it <= 6
data Drawn { left: Position, top: Position, width: Length, height: Length }

fn Drawn.area(self) -> Area {
  Area { left: @left, top: @top, width: @width, height: @height }
}

fn squared_distance(from: Area, to: Area) -> Int {
  (from.left - to.left).pow(2) + (from.top - to.top).pow(2)
}

test "it finds room if there's any, and as near as trying every pixel does" (
  drawn: Drawn,
  others: List<Drawn>,
) {
  (wanted, taken) = (drawn.area(), others.map(other => other.area()))
  window = Area { left: 0, top: 0, width: 12, height: 9 }
  var distances = List<Int>()
  for left in 0..12 {
    for top in 0..9 {
      place = Area { ..wanted, left, top }
      if place.is_clear(window, taken) { distances.push(squared_distance(wanted, place)) }
    }
  }

  found = nearest_clear(wanted, window, taken)
  expect found.map(place => squared_distance(wanted, place)) == distances.min()
}

// Finding room in the window, clear of what lies over the town.
import shading { Vec2 }

// A rectangle, in whole CSS pixels from the window's top left corner.
pub data Area { left: Int, top: Int, width: Int, height: Int }

// Wherever it is, it's large enough to hold a rectangle of this size.
pub fn Area.covering(corner: Vec2, size: Vec2) -> Area {
  Area {
    left: whole(corner.x.floor()),
    top: whole(corner.y.floor()),
    width: whole(size.x.ceil()) + 1,
    height: whole(size.y.ceil()) + 1,
  }
}

fn whole(pixels: F32) -> Int { pixels.to_int() else panic("a length on the page is finite") }

fn Area.right(self) -> Int { @left + @width }

fn Area.bottom(self) -> Int { @top + @height }

pub fn Area.overlaps(self, other: Area) -> Bool {
  max(@left, other.left) < min(@right(), other.right())
    and max(@top, other.top) < min(@bottom(), other.bottom())
}

fn Area.is_clear(self, window: Area, taken: [Area]) -> Bool {
  window.left <= @left
    and @right() <= window.right()
    and window.top <= @top
    and @bottom() <= window.bottom()
    and not taken.any(other => @overlaps(other))
}

// What lies over the town. The notices' room counts even while it's empty, so that a notice needn't
// move anything.
pub data Covers { panels: List<Area> = [], notices: List<Area> = [] }

pub fn Covers.all(self) -> List<Area> { @panels + @notices }

spec fn has_pixel(area: Area, x: Int, y: Int) -> Bool {
  area.left <= x < area.left + area.width and area.top <= y < area.top + area.height
}

spec fn is_within(area: Area, outer: Area) -> Bool {
  0 <= area.left - outer.left <= outer.width - area.width
    and 0 <= area.top - outer.top <= outer.height - area.height
}

spec fn are_apart(one: Area, other: Area) -> Bool {
  not (-one.width < one.left - other.left < other.width
    and -one.height < one.top - other.top < other.height)
}

// Moves an area as little as it can, to be in the window and clear of all that's taken. It's none
// if there's no room.
pub fn nearest_clear(wanted: Area, window: Area, taken: [Area]) -> Area? {
  claim if is_within(wanted, window) and every other in taken { are_apart(wanted, other) } {
    result == wanted
  }

  claim if result is some(found) {
    found.width == wanted.width and found.height == wanted.height
  }

  // Not one pixel of it is out of the window, or hidden.
  claim if result is some(found) {
    every x: Int {
      every y: Int {
        if has_pixel(found, x, y) {
          has_pixel(window, x, y) and every other in taken { not has_pixel(other, x, y) }
        }
      }
    }
  }

  if wanted.is_clear(window, taken) { return wanted }

  // On each axis, the nearest place is where it was wanted, or else against an edge.
  var lefts: List<Int> = [wanted.left, window.left, window.right() - wanted.width]
  var tops: List<Int> = [wanted.top, window.top, window.bottom() - wanted.height]
  for other in taken {
    lefts.extend([other.left - wanted.width, other.right()])
    tops.extend([other.top - wanted.height, other.bottom()])
  }

  places = lefts.flat_map(left => tops.map(top => Area { ..wanted, left, top }))
  places
    .filter(place => place.is_clear(window, taken))
    .min_by(place => (place.left - wanted.left).pow(2) + (place.top - wanted.top).pow(2))
}

// Where a preview of this size goes: above its switch, or as near to that as is clear of the panels
// and the helper's ring. If nowhere is, it lies over those. A notice would be drawn on top of it.
pub fn place_card(size: Vec2, switch: Area, ring: [Area], window: Area, covers: Covers) -> Area {
  card = Area.covering(Vec2.zero(), size)
  above = Area {
    ..card,
    left: switch.left + (switch.width - card.width) / 2,
    top: switch.top - card.height,
  }

  nearest_clear(above, window, covers.all() + ring + [switch])
    else nearest_clear(above, window, covers.notices + [switch])
    else nearest_clear(above, window, [switch])
    else above
}

// Where the window and the forty chairs are, in the units that the salon is drawn in.
import ../rules/salon { Chair, last_chair }
import ./sketch { Area, Point }

// On a wide screen the row winds down one wall of boxes, along the stalls and up the other wall.
// On a narrow one it winds to and fro below the window.
pub table FloorPlan | width: F64 | height: F64 | columns: Int | top_rail: F64 {
  horseshoe         | 1600.0     | 1136.0      | 16           | 280.0
  stacked           | 960.0      | 1940.0      | 8            | 1084.0
}

pub const window_width = 900.0
pub const window_height = 760.0
const window_top = 124.0

const tier_count = 5
pub const tier_height = 202.0
pub const balcony_height = 46.0
const side_margin = 12.0

pub fn FloorPlan.window(self) -> Area {
  left = (@width - window_width) / 2
  Area { left, top: window_top, right: left + window_width, bottom: window_top + window_height }
}

pub fn FloorPlan.seat_width(self) -> F64 { (@width - 2 * side_margin) / F64(@columns) }

fn FloorPlan.rail(self, tier: Int) -> F64 { @top_rail + tier_height * F64(tier) }

// The column and tier of a place in a row that doubles back after every `length` chairs.
fn winding(place: Int, length: Int) -> (Int, Int) {
  (tier, along) = (place / length, place % length)
  (if tier % 2 == 0 { along } else { length - 1 - along }, tier)
}

fn FloorPlan.column_and_tier(self, chair: Chair) -> (Int, Int) {
  if self == :stacked { return winding(chair, 8) }
  if chair < 12 { return winding(chair, 3) }
  if chair < 28 { return (chair - 12, 4) }
  (column, tier) = winding(last_chair - chair, 3)
  (15 - column, tier)
}

// The middle of the balcony rail in front of a chair.
pub fn FloorPlan.seat(self, chair: Chair) -> Point {
  (column, tier) = @column_and_tier(chair)
  Point { x: side_margin + @seat_width() * (F64(column) + 0.5), y: @rail(tier) }
}

// The space above each balcony's rail.
pub fn FloorPlan.boxes(self) -> List<Area> {
  var boxes = List<Area>()
  for tier in 0..tier_count {
    bottom = @rail(tier)
    whole = Area { left: 0, top: bottom - tier_height + balcony_height, right: @width, bottom }
    if self == :horseshoe and tier < tier_count - 1 {
      depth = 3 * @seat_width() + 2 * side_margin
      boxes += [Area { ..whole, right: depth }, Area { ..whole, left: @width - depth }]
    } else {
      boxes.push(whole)
    }
  }

  boxes
}

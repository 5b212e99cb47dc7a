// What's under the pointer.
import ./art/floor_plan { FloorPlan, balcony_height, tier_height }
import ./art/plots { Spot }
import ./art/sketch { Point }
import ./rules/salon { Chair, chair_count }
import ./rules/town { Plot }

pub type Target = hood(Chair) | customer(Chair) | dial(Chair) | happening(Plot) | scenery | nothing

// How far above the rail a hood's rim is.
const brow_height = 84.0

pub fn target_at(point: Point, plan: FloorPlan, spots: [Spot]) -> Target {
  // Pointing at anything in the street finds it, unless something else is in front.
  claim every at in 0..spots.size {
    if covers(spots[at], point, plan)
        and not spots[at + 1..].any(front => covers(front, point, plan)) {
      result == :happening(spots[at].plot)
    }
  }

  claim if result is :happening(plot) {
    spots.any(spot => spot.plot == plot and covers(spot, point, plan))
  }

  window = plan.window()
  if not window.has(point) { return target_indoors(point, plan) }

  // A later spot is drawn over an earlier one.
  outdoors = point.plus(-window.left, -window.top)
  front = spots.last_where(spot => spot.area().has(outdoors)) else return :scenery
  :happening(front.plot)
}

spec fn covers(spot: Spot, point: Point, plan: FloorPlan) -> Bool {
  window = plan.window()
  window.has(point) and spot.area().has(point.plus(-window.left, -window.top))
}

fn target_indoors(point: Point, plan: FloorPlan) -> Target {
  for chair in 0..chair_count {
    seat = plan.seat(chair)
    height = seat.y - point.y
    if (point.x - seat.x).abs() > plan.seat_width() / 2 { continue }
    if height < -balcony_height or height > tier_height - balcony_height { continue }
    return if height < 0 {
      :dial(chair)
    } else if height < brow_height {
      :customer(chair)
    } else {
      :hood(chair)
    }
  }

  :nothing
}

pub fn Target.chair(self) -> Chair? {
  match self {
    :hood(chair) | :customer(chair) | :dial(chair) => chair
    else => none
  }
}

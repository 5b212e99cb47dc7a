// What's under the pointer.
import ./art/captions { bubble_covers }
import ./art/floor_plan { FloorPlan, balcony_height, tier_height }
import ./art/plots { Spot }
import ./art/sketch { Point }
import ./rules/salon { Chair, chair_count }
import ./rules/town { Plot }

pub type Target = hood(Chair) | customer(Chair) | dial(Chair) | happening(Plot) | scenery | nothing

// How far above the rail a hood's rim is.
const brow_height = 84.0

// `bubble` is the middle of a bubble that's in the way. The street can be reached through it.
pub fn target_at(point: Point, plan: FloorPlan, spots: [Spot], bubble: Point? = none) -> Target {
  // Pointing at a happening's ink finds it, unless there's other ink in front. So does pointing at
  // the bare paper in its frame, unless another's ink is nearer, or as near and in front.
  claim every at in 0..spots.size {
    if is_nearest(spots, at, point, plan) { result == :happening(spots[at].plot) }
  }

  claim if spots.any(spot => covers(spot, point, plan)) { result is :happening(_) }
  claim if result is :happening(plot) {
    spots.any(spot => spot.plot == plot and covers(spot, point, plan))
  }

  // Nobody meddles with a chair that the bubble is hiding.
  claim if bubble is some(middle) and bubble_covers(middle, point) { result.chair() is none }

  window = plan.window()
  if not window.has(point) {
    if bubble is some(middle) and bubble_covers(middle, point) { return :nothing }
    return target_indoors(point, plan)
  }

  // A later spot is drawn over an earlier one, but a parade's frame is mostly empty.
  outdoors = point.plus(-window.left, -window.top)
  framing = spots.filter(spot => spot.area().has(outdoors)).reversed()
  nearest = framing.min_by(spot => spot.distance_to(outdoors)) else return :scenery
  :happening(nearest.plot)
}

spec fn is_nearest(spots: [Spot], at: Int, point: Point, plan: FloorPlan) -> Bool {
  require 0 <= at < spots.size

  outdoors = point.plus(-plan.window().left, -plan.window().top)
  distance = spots[at].distance_to(outdoors)
  covers(spots[at], point, plan) and every other in 0..spots.size {
    not covers(spots[other], point, plan)
      or spots[other].distance_to(outdoors) > distance
      or (spots[other].distance_to(outdoors) == distance and other <= at)
  }
}

spec fn covers(spot: Spot, point: Point, plan: FloorPlan) -> Bool {
  window = plan.window()
  window.has(point) and spot.area().has(point.plus(-window.left, -window.top))
}

fn target_indoors(point: Point, plan: FloorPlan) -> Target {
  for chair in 0..chair_count {
    seat = plan.seat(chair)
    height = seat.y - point.y
    if (point.x - seat.x).abs() > plan.seat_width() / 2 { continue }
    if height < -balcony_height or height > tier_height - balcony_height { continue }
    return if height < 0 {
      :dial(chair)
    } else if height < brow_height {
      :customer(chair)
    } else {
      :hood(chair)
    }
  }

  :nothing
}

pub fn Target.chair(self) -> Chair? {
  match self {
    :hood(chair) | :customer(chair) | :dial(chair) => chair
    else => none
  }
}

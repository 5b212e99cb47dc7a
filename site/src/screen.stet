// What suits the screen that the page is on.
import ./art/floor_plan { FloorPlan }

pub var plan = plan_for_width()

fn plan_for_width() -> FloorPlan {
  if Window.matches_media("(max-width: 640px)") { :stacked } else { :horseshoe }
}

task follow_width {
  loop {
    await Window.wait_for(["resize"])
    @plan = plan_for_width()
  }
}

pub fn prefers_stillness() -> Bool { Window.matches_media("(prefers-reduced-motion: reduce)") }

// Whether the programme's other leaves rise over the salon, as style.css has them do.
pub fn is_narrow() -> Bool { Window.matches_media("(max-width: 980px)") }

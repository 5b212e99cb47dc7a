// Steps and questions that the page tests share.
import test_tabs { BoundingBox, BrowserTab, TestColor, becomes_true, css, open_blank_tab, open_tab }
import ./art/floor_plan { FloorPlan }
import ./art/sketch { Area, Point }
import ./rules/hearing { Dice }
import ./rules/salon { Salon, last_chair }
import ./rules/sentence { Sentence }
import ./rules/story { Story }
import ./rules/town { Town, ground_plots, plot_count }
import ./rules/words { Noun }

pub fn open_salon() -> BrowserTab {
  tab = open_tab("/")
  tab.set_frame_rate(2)
  tab
}

pub fn open_on_phone(width: Int = 390, height: Int = 800) -> BrowserTab {
  tab = open_blank_tab()
  tab.add_touch_screen()
  tab.resize(width, height, pixel_ratio: 2)
  tab.visit("/")
  tab.set_frame_rate(2)
  tab
}

pub fn progress(tab: BrowserTab) -> Text { tab.texts(css("#progress")).join("") }

pub fn wait_for_last_chair(tab: BrowserTab) {
  expect becomes_true(90s, () => progress(tab).starts_with("Chair 40,"))
}

// What a newcomer's first story becomes, and what Vera wishes for.
pub const boats = "The bear has bought nine boats."
pub const goats = "The bear has bought nine goats."

// Who does what on the first trip, if the salon is left alone.
pub const opening_blame: List<Text> = [
  "Yuki misheard “goats” as “boats”",
  "Bunty misheard “mayor” as “bear”",
  "Mrs Patel exaggerated “five” to “nine”",
  "Dame Hyperbola exaggerated “three” to “five”",
  "Gloria exaggerated “two” to “three”",
  "The Major exaggerated “one” to “two”",
  "Dot misheard “coat” as “goat”",
  "Mrs Pring told the dull truth",
]

// Each plot has a different thing, bought by a bear on the even plots and a ghost on the odd ones.
// Zaza and Rocco get the last seven off the ground.
pub fn full_town() -> Town {
  var town = Town()
  for plot, what in Noun.all[..plot_count] {
    who: Noun = if plot % 2 == 0 { :bear } else { :ghost }
    var story = Story(Sentence { who, deed: :bought, what }, :pring)
    for chair in 1..=last_chair {
      slips = plot >= ground_plots and chair is 8 | 13
      story.pass_on(Salon(), Dice { slip: if slips { 0 } else { 99 } })
    }

    town.welcome(story)
  }

  town
}

// How far each part of a chair is from the middle of its rail. The last three are places where
// there's ink only if the customer is wearing one.
pub table Part | across: F64 | down: F64 {
  hood         | 0.0         | -120.0
  face         | 0.0         | -42.0
  dial         | 0.0         | 24.0
  badge        | -30.0       | -44.0
  tag          | -40.0       | -8.0
  rosette      | 45.0        | -42.0
}

// In the page tests, chairs count from 1, as they do for a visitor.
pub fn Part.on_plan(self, chair: Int, plan: FloorPlan = :horseshoe) -> Point {
  plan.seat(chair - 1).plus(@across, @down)
}

pub fn plan_of(tab: BrowserTab) -> FloorPlan {
  if tab.count(css("#salon.stacked")) > 0 { :stacked } else { :horseshoe }
}

// How many pixels there are to a unit of the floor plan. The wide one is 1600 across, and the
// phone's is 960.
pub fn zoom(tab: BrowserTab) -> F64 {
  salon = tab.bounding_box(css("#salon"))
  salon.width / (if salon.width > salon.height { 1600.0 } else { 960.0 })
}

// Where part of the floor plan is in the browser's window.
pub fn on_screen(tab: BrowserTab, area: Area) -> BoundingBox {
  (salon, scale) = (tab.bounding_box(css("#salon")), zoom(tab))
  BoundingBox {
    x: salon.x + area.left * scale,
    y: salon.y + area.top * scale,
    width: area.width() * scale,
    height: area.height() * scale,
  }
}

pub const phone_screen = BoundingBox { x: 0, y: 0, width: 390, height: 800 }

// A browser scrolls by whole pixels, so it may leave part of one outside.
pub fn is_inside(inner: BoundingBox, outer: BoundingBox) -> Bool {
  inner.x > outer.x - 1
    and inner.y > outer.y - 1
    and inner.x + inner.width < outer.x + outer.width + 1
    and inner.y + inner.height < outer.y + outer.height + 1
}

pub const coat_teal = TestColor { r: 45, g: 170, b: 177 }
pub const bear_brown = TestColor { r: 175, g: 118, b: 80 }
pub const purr_mint = TestColor { r: 125, g: 226, b: 196 }
pub const roar_yellow = TestColor { r: 255, g: 231, b: 75 }
pub const gale_red = TestColor { r: 240, g: 75, b: 85 }
pub const ghost_yellow = TestColor { r: 255, g: 231, b: 75 }
pub const surtitle_red = TestColor { r: 238, g: 49, b: 64 }
pub const tag_blue = TestColor { r: 70, g: 128, b: 232 }
pub const tag_wine = TestColor { r: 178, g: 53, b: 92 }

// Whether some of this square of the picture has the color, give or take a felt-tip's streaks.
pub fn has_ink(tab: BrowserTab, x: F64, y: F64, reach: F64, ink: TestColor) -> Bool {
  scale = zoom(tab)
  for down in -2..=2 {
    for across in -2..=2 {
      seen = tab.color_at(
        css("#salon"),
        (x + reach * F64(across) / 2) * scale,
        (y + reach * F64(down) / 2) * scale,
      )
      if (seen.r - ink.r).abs() + (seen.g - ink.g).abs() + (seen.b - ink.b).abs() < 50 {
        return true
      }
    }
  }

  false
}

pub fn has_ink_on(tab: BrowserTab, part: Part, chair: Int, reach: F64, ink: TestColor) -> Bool {
  Point { x, y } = part.on_plan(chair, plan: plan_of(tab))
  has_ink(tab, x, y, reach, ink)
}

pub fn point_at(tab: BrowserTab, x: F64, y: F64) {
  tab.point_at(css("#salon"), x * zoom(tab), y * zoom(tab))
}

pub fn click_at(tab: BrowserTab, x: F64, y: F64) {
  point_at(tab, x, y)
  tab.pointer_down()
  tab.pointer_up()
}

pub fn tap_at(tab: BrowserTab, x: F64, y: F64) {
  tab.finger_down(css("#salon"), x * zoom(tab), y * zoom(tab))
  tab.finger_up()
}

pub fn point_to(tab: BrowserTab, part: Part, chair: Int) {
  Point { x, y } = part.on_plan(chair, plan: plan_of(tab))
  point_at(tab, x, y)
}

pub fn click_on(tab: BrowserTab, part: Part, chair: Int) {
  Point { x, y } = part.on_plan(chair, plan: plan_of(tab))
  click_at(tab, x, y)
}

pub fn tap_on(tab: BrowserTab, part: Part, chair: Int) {
  Point { x, y } = part.on_plan(chair, plan: plan_of(tab))
  tap_at(tab, x, y)
}

// Puts a finger on a place in the browser's window, whatever is there.
pub fn touch(tab: BrowserTab, place: Point) {
  front = css(if tab.count(css("dialog[open]")) > 0 { "dialog[open]" } else { "html" })
  box = tab.bounding_box(front)
  tab.finger_down(front, place.x - box.x, place.y - box.y)
}

// Where a point of the floor plan is in the browser's window.
pub fn place_of(tab: BrowserTab, point: Point) -> Point {
  salon = tab.bounding_box(css("#salon"))
  Point { x: salon.x + point.x * zoom(tab), y: salon.y + point.y * zoom(tab) }
}

pub fn place_of_part(tab: BrowserTab, part: Part, chair: Int) -> Point {
  place_of(tab, part.on_plan(chair, plan: plan_of(tab)))
}

pub fn middle_of(box: BoundingBox) -> Point {
  Point { x: box.x + box.width / 2, y: box.y + box.height / 2 }
}

pub fn take_up(tab: BrowserTab, customer: Str) {
  tab.click("Wishes")
  tab.click("Try {customer}’s wish")
}

// Waits until chair 40 has heard it.
pub fn tell(tab: BrowserTab) {
  tab.click("Tell it")
  expect tab.is_visible("Stop") and becomes_true(60s, () => tab.is_visible("Tell it"))
}

pub fn moves_left(tab: BrowserTab) -> Text { tab.texts(css("#moves-left")).join("") }

// Each is named with her chair, as in "35. Yuki".
pub fn swap_seats(tab: BrowserTab, one: Str, other: Str) {
  tab.click("Salon")
  tab.type("Customer", one)
  tab.type("Swap seats with", other)
  tab.click("Swap seats")
}

pub fn street(tab: BrowserTab) -> List<Text> {
  tab.click("Town")
  tab.texts(css(".happenings .said"))
}

// The teller that a trace has reached, and what she did.
pub fn accused(tab: BrowserTab) -> Text { tab.texts(css("[aria-pressed=true] .blame")).join("") }

// Everyone in the order that they sit, as in "35. Yuki".
pub fn seats(tab: BrowserTab) -> List<Text> {
  tab.click("Salon")
  tab.texts(css("[aria-label=Customer] option"))
}

pub fn granted(tab: BrowserTab) -> Text {
  tab.click("Wishes")
  tab.texts(css("#granted")).join("")
}

// What her card says of her chances of slipping.
pub fn card(tab: BrowserTab, customer: Str) -> Text {
  tab.click("Salon")
  tab.type("Customer", customer)
  tab.texts(css("#odds")).join("")
}

// Colouring in is slow, so each picture is drawn once on a cutout, which is then moved about.
import browser
import ../art/floor_plan { FloorPlan }
import ../art/pictures { Picture }
import ../art/sketch { Area, Mark, Point, Sketch, bounds }
import ./felt_tip { Pen }

// A shaky line strays outside its sketch's bounds by less than this.
const margin = 3.0

// Beyond this many cutouts, those that haven't been used lately are thrown away.
const most_cutouts = 400
const recent_frames = 600

data Cutout { pen: Pen, corner: Point, last_used: Int = 0 }

// A reset of the browser's graphics may wipe any canvas, and that squares off its pen's nib too.
fn Cutout.is_wiped(self) -> Bool { @pen.line_cap != :round }

// `zoom` is how many of the canvas's pixels there are to a unit of the drawing.
pub type Easel { pen: Pen, zoom: F64 = 1.0, frame: Int = 0, cutouts: Map<Picture, Cutout> = Map() }

pub fn Easel.new(pen: Pen) -> Easel { Easel { pen } }

// Gives the canvas as many pixels as it now covers on the screen.
pub fn Easel.begin_frame(edit self, plan: FloorPlan) {
  canvas = @pen.canvas
  width = (F64(canvas.client_width) * window.device_pixel_ratio).to_int_clamped(100, 2600)
  zoom = F64(width) / plan.width

  // Turning a phone can change the floor plan and the width, and leave the zoom as it was.
  if zoom != @zoom or canvas.width != width or @frame == 0 {
    @zoom = zoom
    @cutouts.clear()
    canvas.width = width
    canvas.height = plan.height * zoom
  }

  @frame += 1
  oldest = @frame - recent_frames
  if @cutouts.size > most_cutouts { @cutouts.retain((_, cutout) => cutout.last_used >= oldest) }
  @pen.set_transform(zoom, 0, 0, zoom, 0, 0)
}

pub fn Easel.show(edit self, picture: Picture, at: Point, scale: F64 = 1.0, tilt: F64 = 0.0) {
  if @cutouts.get(picture)?.is_wiped() else true {
    @cutouts[picture] = cut_out(picture.sketch(), @zoom)
  }

  edit cutout = @cutouts[picture]
  cutout.last_used = @frame
  @pen.save()
  @pen.set_transform(scale, 0, 0, scale, (at.x * @zoom).round(), (at.y * @zoom).round())
  @pen.rotate(tilt)
  @pen.draw_image(cutout.pen.canvas, cutout.corner.x, cutout.corner.y)
  @pen.restore()
}

// Until `unmask`, nothing is drawn outside this area.
pub fn Easel.mask(self, area: Area) {
  @pen.save()
  @pen.begin_path()
  @pen.rect(area.left, area.top, area.width(), area.height())
  @pen.clip()
}

// This lasts until it's set again, or until `unmask`.
pub fn Easel.set_opacity(self, opacity: F64) { @pen.global_alpha = opacity }

pub fn Easel.unmask(self) { @pen.restore() }

// For a few marks that are different in every frame.
pub fn Easel.draw(self, sketch: [Mark]) { felt_tip.draw(@pen, sketch) }

// The cutout's corner is in whole pixels from the sketch's origin, which keeps its lines sharp.
fn cut_out(sketch: Sketch, zoom: F64) -> Cutout {
  area = bounds(sketch)
  corner = Point {
    x: ((area.left - margin) * zoom).floor(),
    y: ((area.top - margin) * zoom).floor(),
  }

  canvas = document.create_element("canvas")
  canvas.width = (area.width() + 2 * margin) * zoom + 2
  canvas.height = (area.height() + 2 * margin) * zoom + 2
  pen = felt_tip.still_pen(canvas) else panic("a new canvas has a 2D context")
  pen.set_transform(zoom, 0, 0, zoom, -corner.x, -corner.y)
  felt_tip.draw(pen, sketch)
  Cutout { pen, corner }
}

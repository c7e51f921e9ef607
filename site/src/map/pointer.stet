// What presses, drags and taps on the map do.
import page
import vectors { vec2 }
import ../grove/crescent { Crescent, bearing_of }
import ../grove/plan { Reading }
import ../grove/plot { Point, Spot }
import ../state/document
import ../state/editor
import ../state/results
import ./frame { Frame }

// A press that strays less than this many pixels is a tap.
const slack = 4.0

// What was pressed, as it was then.
pub type Handle = ground | tree(Crescent) | knob(Crescent) | peg(Size, Reading)

data Press {
  handle: Handle,
  pointer_id: Int,
  on_screen: Point,
  on_plot: Point,
  has_moved: Bool = false,
}

var press: Press? = none

// Where the mouse is resting on the plot.
pub var hover: Point? = none

pub fn begin(event: PointerEvent, handle: Handle) {
  if event.button != 0 { return }

  // A press on the ground goes on to the zoomable frame, which pans by it.
  if handle != :ground { event.stop_propagation() }
  is_pinch = event.touch and @press is not none
  cancel()
  if is_pinch { return }
  on_plot = locate(event) else return
  @press = Press { handle, pointer_id: event.id, on_screen: on_screen(event), on_plot }
  if handle is :tree(shape) { editor.choose_tree(shape.id) }
}

pub fn follow(event: PointerEvent) {
  point = locate(event) else return
  @hover = if @press is none and not event.touch and results.plot.covers(point) {
    point
  } else {
    none
  }

  held = @press else return
  if held.pointer_id != event.id { return }
  if not held.has_moved and (on_screen(event) - held.on_screen).length() < slack { return }
  @press = Press { ..held, has_moved: true }
  if held.handle is :knob(shape) {
    editor.try_shape(Crescent { ..shape, facing: bearing_of(shape.tree.point() - point) })
  } else {
    slide(held.handle, point - held.on_plot)
  }
}

pub fn finish(event: PointerEvent) {
  held = @press else return
  if held.pointer_id != event.id { return }
  @press = none
  document.keep_preview()
  if held.has_moved { return }
  if held.handle == :ground { editor.tap_ground(held.on_plot) }
  if held.handle is :peg(_, reading) { editor.ask_height(:reading(reading)) }
}

// Puts back whatever was being dragged. Returns false if nothing was.
pub fn cancel() -> ignorable Bool {
  if @press.take() is none { return false }
  document.drop_preview()
  true
}

pub fn leave() { @hover = none }

fn slide(handle: Handle, by: Point) {
  match handle {
    :ground | :knob(_) => {}
    :tree(shape) => editor.try_shape(Crescent { ..shape, tree: shifted(shape.tree, by) })
    :peg(at, reading) => editor.try_reading(at, Reading { ..reading, at: shifted(reading.at, by) })
  }
}

fn shifted(spot: Spot, by: Point) -> Spot { results.plot.nearest_spot(spot.point() + by) }

// The arrow keys move a tree by 10 cm, or by a metre with Shift.
pub fn nudge(event: KeyEvent, shape: Crescent) {
  cm = if event.shift { 100 } else { 10 }
  (east, south) = match event.key {
    "ArrowLeft" => (-cm, 0)
    "ArrowRight" => (cm, 0)
    "ArrowUp" => (0, -cm)
    "ArrowDown" => (0, cm)
    else => return
  }

  event.prevent_default()
  editor.reshape(Crescent { ..shape, tree: results.plot.moved(shape.tree, east, south) })
}

fn on_screen(event: PointerEvent) -> Point { vec2(event.client_x, event.client_y) }

// The map's box is measured afresh, since zooming moves it.
fn locate(event: PointerEvent) -> Point? {
  box = try page.rect("#map")
  Frame(results.plot).point_at(on_screen(event) - vec2(box.x, box.y), vec2(box.width, box.height))
}

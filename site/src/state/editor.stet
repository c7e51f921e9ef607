// What the grower is working on, and the changes that he can make to it.
import widgets/toasts
import ../grove/crescent { Crescent, Id }
import ../grove/layout
import ../grove/plan { max_trees }
import ../grove/plot { Point }
import ../grove/samples { usual_crescent }
import ./document
import ./results

var chosen_id: Id? = none

// Whether a tap on the ground puts something there.
pub var is_placing = false

// It's none if Undo has taken that tree away.
pub live chosen: Crescent? = if @chosen_id is some(id) {
  document.current.crescent(id)
} else {
  none
}

pub live pattern = document.current.crescents.last() else usual_crescent

pub fn choose_tree(id: Id) {
  @chosen_id = id
  @is_placing = false
}

pub fn choose_nothing() { @chosen_id = none }

pub fn set_placing(is_on: Bool) {
  @is_placing = is_on
  choose_nothing()
}

pub fn tap_ground(point: Point) {
  choose_nothing()
  if @is_placing and results.plot.covers(point) { plant(sapling_at(point)) }
}

// A new crescent is the size of the newest one, and faces downhill.
pub fn sapling_at(point: Point) -> Crescent {
  layout.levelled(results.terrain, Crescent { ..@pattern, tree: results.plot.nearest_spot(point) })
}

fn plant(shape: Crescent) {
  before = document.current.crescents.size
  document.change(it => it.plant(shape))
  if document.current.crescents.size == before {
    toasts.show("A plan has room for {max_trees} trees.", kind: :warning)
  }
}

pub fn reshape(shape: Crescent) { document.change(it => it.reshape(shape)) }

pub fn try_shape(shape: Crescent) { document.preview(it => it.reshape(shape)) }

pub fn level_chosen() {
  reshape(layout.levelled(results.terrain, @chosen else return))
}

pub fn remove_chosen() {
  if @chosen is some(shape) { document.change(it => it.uproot(shape.id)) }
  choose_nothing()
}

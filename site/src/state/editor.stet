// What the grower is working on, and the changes that he can make to it.
import ../grove/crescent { Crescent, Id }
import ../grove/layout
import ./document
import ./results

var chosen_id: Id? = none

// It's none if Undo has taken that tree away.
pub live chosen: Crescent? = if @chosen_id is some(id) {
  document.current.crescent(id)
} else {
  none
}

pub fn choose_tree(id: Id) { @chosen_id = id }

pub fn choose_nothing() { @chosen_id = none }

pub fn reshape(shape: Crescent) { document.change(it => it.reshape(shape)) }

pub fn try_shape(shape: Crescent) { document.preview(it => it.reshape(shape)) }

pub fn level_chosen() {
  reshape(layout.levelled(results.terrain, @chosen else return))
}

pub fn remove_chosen() {
  if @chosen is some(shape) { document.change(it => it.uproot(shape.id)) }
  choose_nothing()
}

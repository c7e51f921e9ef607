// The plan that's open, which is saved in the browser, and its history for Undo.
import json { Json }
import storage
import extra/undo { History }
import ../grove/plan { Plan }
import ../grove/samples
import ./shelf { shelved }

pub const example = samples.example()

live saved = storage.slot("plan", example, on.outside_change: start_afresh())

// Undo doesn't outlast a reload, so the last few plans that others have replaced are saved too,
// newest first.
data Shelf is Json { plans: List<Plan> = [] }
live shelf = storage.slot("shelf", Shelf {})

// Opening an earlier plan takes it off the shelf, so Undo has to put the shelf back too.
data Snapshot { plan: Plan, shelf: Shelf }
live snapshot = Snapshot { plan: @saved.value, shelf: @shelf.value }
var history = History<Snapshot>.new(max_steps: 200)

// The plan in the middle of a drag. It's shown, but isn't saved until the drag ends.
var draft: Plan? = none

pub live current = @draft else @saved.value
pub live can_undo = @history.can_undo()
pub live can_redo = @history.can_redo()
pub live is_unreadable = @saved.is_unreadable
pub live earlier_plans = @shelf.value.plans.filter(it => it != @saved.value)

// Makes a change as one step of the history.
pub fn change(make_change: fn(edit Plan)) {
  preview(make_change)
  keep_preview()
}

pub fn replace_with(opened: Plan) {
  before = copy @saved.value
  change(it => it = opened)
  if before == opened { return }
  closed = if before == example { none } else { some(before) }
  @shelf.change(it => it.plans = shelved(it.plans, closed, opened))
}

pub fn preview(make_change: fn(edit Plan)) {
  var changed = @current
  make_change(edit changed)
  @draft = changed
}

pub fn keep_preview() {
  changed = @draft.take() else return
  if changed == @saved.value { return }
  @history.record(@snapshot)
  @saved.set(changed)
}

pub fn drop_preview() { @draft = none }

pub fn step_back() {
  drop_preview()
  var earlier = copy @snapshot
  if @history.undo(edit earlier) { restore(earlier) }
}

pub fn step_forward() {
  drop_preview()
  var later = copy @snapshot
  if @history.redo(edit later) { restore(later) }
}

fn restore(to: Snapshot) {
  if to.shelf != @shelf.value { @shelf.set(to.shelf) }
  @saved.set(to.plan)
}

// Another tab has changed the plan, and Undo here mustn't erase its work.
fn start_afresh() {
  drop_preview()
  @history.clear()
}

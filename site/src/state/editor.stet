// What the grower is working on, and the changes that he can make to it.
import widgets/toasts
import ../grove/crescent { BankCm, Crescent, Id }
import ../grove/layout
import ../grove/plan { Plan, Reading, max_trees }
import ../grove/plot { Point, Spot }
import ../grove/samples { usual_crescent }
import ../grove/sharing
import ./document
import ./results

pub table Step | label: Str {
  ground       | "Ground"
  trees        | "Trees"
  storm        | "Storm"
  stakes       | "Stakes"
}

// A spot is a place on the map whose height is about to be entered.
pub type Choice = nothing | tree(Id) | reading(Reading) | spot(Spot)

pub fn Choice.measured(self) -> Reading? {
  if self is :reading(reading) { reading } else { none }
}

pub fn Choice.peg_spot(self) -> Spot? {
  if self is :spot(spot) { spot } else { @measured()?.at }
}

pub var step = Step.trees
pub var choice = Choice.nothing

// Whether a tap on the ground plants a tree there.
pub var is_placing = false

// It's none if Undo has taken that tree away.
pub live chosen: Crescent? = if @choice is :tree(id) { document.current.crescent(id) } else { none }

// New trees take after the newest, but have no spillway.
pub live pattern = Crescent {
  ..(document.current.crescents.last() else usual_crescent),
  spillway: none,
}

// Printing can change the step in the middle of a drag, whose end would then never be heard.
pub fn go_to(next: Step) {
  document.drop_preview()
  @step = next
  set_placing(false)
}

pub fn open(opened: Plan, at: Step) {
  document.replace_with(opened)
  go_to(at)
}

pub fn choose_tree(id: Id) {
  go_to(:trees)
  @choice = :tree(id)
}

pub fn choose_nothing() { @choice = :nothing }

pub fn set_placing(is_on: Bool) {
  @is_placing = is_on
  choose_nothing()
}

pub fn tap_ground(point: Point) {
  choose_nothing()
  if not results.plot.covers(point) { return }
  if @step == :ground { ask_height(:spot(results.plot.nearest_spot(point))) }
  if @is_placing { plant(sapling_at(point)) }
}

pub fn ask_height(peg: Choice) {
  @choice = peg
  Window.focus("peg-height")
}

pub fn forget(reading: Reading) {
  document.change(it => it.forget_reading(reading))
  if @choice == :reading(reading) { choose_nothing() }
}

pub fn try_reading(at: Size, reading: Reading) {
  choose_nothing()
  document.preview(it => it.correct_reading(at, reading))
}

// A new crescent is the size of the newest one, and faces downhill.
pub fn sapling_at(point: Point) -> Crescent {
  layout.levelled(results.terrain, Crescent { ..@pattern, tree: results.plot.nearest_spot(point) })
}

pub fn plant_in_the_middle() {
  id = plant(sapling_at(results.plot.middle())) else return
  choose_tree(id)
  Window.focus("tree-{id}")
}

fn plant(shape: Crescent) -> ignorable Id? {
  var id: Id? = none
  document.change(it => id = it.plant(shape))
  if id is none {
    toasts.show("A plan has room for {max_trees} trees.", kind: :warning)
  }

  id
}

pub fn reshape(shape: Crescent) { document.change(it => it.reshape(shape)) }

pub fn try_shape(shape: Crescent) { document.preview(it => it.reshape(shape)) }

// It starts afresh each time, so a slider that's dragged down and back up leaves the sill alone.
pub fn try_bank(bank_cm: BankCm) {
  document.drop_preview()
  try_shape(@chosen?.with_bank(bank_cm) else return)
}

pub fn turn_chosen(degrees: Int) { reshape(@chosen?.turned(degrees) else return) }

pub fn level_chosen() {
  reshape(layout.levelled(results.terrain, @chosen else return))
}

pub fn level_all() {
  levelled = results.crescents.map(shape => layout.levelled(results.terrain, shape))
  document.change(it => {
    for shape in levelled { it.reshape(shape) }
  })
}

pub fn share_water(starved: Id) {
  if sharing.share_water(results.terrain, document.current, starved) is some(shared) {
    document.change(it => it = shared.plan)
    Window.focus("tree-{starved}")
    toasts.show(
      "Tree {shared.giver} now has a spillway, and tree {starved} is watered.",
      kind: :success,
    )
  } else {
    toasts.show("No one spillway would be enough to water tree {starved}.", kind: :warning)
  }
}

pub fn remove_chosen() {
  if @chosen is some(shape) { document.change(it => it.uproot(shape.id)) }
  choose_nothing()
}

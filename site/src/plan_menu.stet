// The menu that starts, opens and saves plans.
import browser
import icons { Icon }
import json
import uploads
import widgets/menus
import widgets/toasts
import ./dialogs/new_plot { NewPlotDialog }
import ./grove/plan { Plan }
import ./state/document
import ./state/editor

// The fullest plan takes a small part of this.
const max_file_bytes = 1_000_000

pub view PlanMenu() {
  var is_starting = false

  <menus.Popover popup_label="Plan" popup_class="plan-menu">
    view label() { "Plan" <Icon name={icons.chevron_down}/> }
    <button
      class="ghost"
      on.click={
        menus.close_popover()
        @is_starting = true
      }
    >
      <Icon name={icons.land_plot}/>"New plot…"
    </button>
    <uploads.FileButton
      class="ghost"
      accept=".json"
      multiple={false}
      on.files={for file in value { open_file(file) }}
    >
      <Icon name={icons.folder_open}/>"Open a file…"
    </uploads.FileButton>
    <button class="ghost" on.click={save_file()}><Icon name={icons.save}/>"Save as a file"</button>
    <button class="ghost" on.click={show(document.example, "the example")}>
      <Icon name={icons.trees}/>"Open the example"
    </button>
    if not document.earlier_plans.is_empty() { <small class="muted">"Earlier plans"</small> }
    for i, earlier in document.earlier_plans key i {
      <button class="ghost" on.click={show(earlier, "an earlier plan")}>{describe(earlier)}</button>
    }
  </menus.Popover>
  if @is_starting { <NewPlotDialog on.close={@is_starting = false}/> }
}

fn describe(plan: Plan) -> Text {
  "{plan.plot.width} m by {plan.plot.length} m, {plan.crescents.size.with_noun("tree", "trees")}"
}

fn save_file() {
  menus.close_popover()
  Files.download(File([json.encode(document.current)], "olive-grove.json"))
}

action open_file(file: File) {
  queue if running

  text = if Files.size(file) <= max_file_bytes { await Files.read_text(file) } else { none }
  if text is some(saved) and json.try_decode<Plan>(saved) is some(opened) {
    show(opened, Files.name(file))
  } else {
    toasts.show("{Files.name(file)} isn't a plan from this page.", kind: :error)
  }
}

fn show(opened: Plan, name: Str) {
  menus.close_popover()
  if opened != document.current {
    toasts.show("Opened {name}. Undo brings back the plan that you had.")
  }

  editor.open(opened, :trees)
}

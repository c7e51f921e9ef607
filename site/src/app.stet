// The page's frame: a header, a side panel, and the map with the rain's ledger below it.
import icons { Icon }
import widgets/tabs
import widgets/toasts
import widgets/tooltips
import ./dialogs/help { HelpButton }
import ./keys
import ./map/map { PlotMap }
import ./panels/ground_panel { GroundPanel }
import ./panels/ledger { RainLedger }
import ./panels/player { Player }
import ./panels/stakes_panel { StakesPanel }
import ./panels/storm_panel { StormPanel }
import ./panels/trees_panel { TreesPanel }
import ./plan_menu { PlanMenu }
import ./sheet/sheet { StakingSheet }
import ./state/document
import ./state/editor { Step }
import ./state/playback

// The browser's own Print gives the staking sheet too, from any step.
task print_the_sheet {
  loop {
    await Window.wait_for(["beforeprint"])
    editor.go_to(:stakes)
  }
}

view Page() {
  <div class="app" on.keydown={keys.press(event)}>
    <header>
      <img src="/icon.svg" alt="" width="36" height="36"/>
      <hgroup>
        <h1>"Rain Basins for Olive Trees"</h1>
        <p>"Place a crescent of earth below each tree, and see where the storm goes."</p>
      </hgroup>
      <button
        class="ghost icon"
        aria-label="Undo"
        data-tip="Undo"
        disabled={not document.can_undo}
        on.click={document.step_back()}
      >
        <Icon name={icons.undo_2}/>
      </button>
      <button
        class="ghost icon"
        aria-label="Redo"
        data-tip="Redo"
        disabled={not document.can_redo}
        on.click={document.step_forward()}
      >
        <Icon name={icons.redo_2}/>
      </button>
      <HelpButton/>
      <PlanMenu/>
    </header>
    <main>
      if document.is_unreadable {
        <p class="alert warning" role="alert">
          "The saved plan couldn't be read, so this is the example."
        </p>
      }
      if editor.step == :stakes {
        <StakingSheet/>
      } else {
        <div class="stage"><PlotMap/></div>
        <footer><Player/><RainLedger account={playback.now.account}/></footer>
      }
    </main>
    <aside>
      <tabs.Tabs
        id="steps"
        class="steps"
        aria-label="Steps"
        items={Step.all}
        selected={editor.step}
        on.select={editor.go_to(value)}
      >
        view label(step) { {step.label} }
      </tabs.Tabs>
      <tabs.Panel id="steps" class="panel">
        match editor.step {
          :ground => <GroundPanel/>
          :trees => <TreesPanel/>
          :storm => <StormPanel/>
          :stakes => <StakesPanel/>
        }
      </tabs.Panel>
    </aside>
    <toasts.ToastList/>
    <tooltips.Tooltips/>
  </div>
}

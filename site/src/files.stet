// Saves the plan to a file, or replaces it with another. Undo brings back a plan that's replaced.
import browser
import icons { Icon }
import json
import uploads
import widgets/menus
import widgets/toasts
import ./example
import ./planner
import ./rules/plan { Plan }
import ./selection

pub view FileButtons() {
  <uploads.FileButton
    class="ghost"
    accept=".json"
    multiple={false}
    on.files={for file in value { open(file) }}
  >
    <Icon name={icons.folder_open}/>
    "Open"
  </uploads.FileButton>
  <menus.Menu class="ghost icon" aria-label="More">
    view label() { <Icon name={icons.ellipsis}/> }
    <menus.MenuItem on.click={download()}>"Save to a file"</menus.MenuItem>
    <menus.MenuItem
      on.click={switch_to(Plan(settings: planner.settings), "Removed every job and closure.")}
    >
      "Start an empty plan"
    </menus.MenuItem>
    <menus.MenuItem on.click={switch_to(example.plan(), "Loaded the example.")}>
      "Load the example"
    </menus.MenuItem>
  </menus.Menu>
}

fn download() {
  Files.download(File([json.encode(planner.saved_plan)], "masonry-plan.json"))
}

action open(file: File) {
  queue if running

  text = await Files.read_text(file) else ""
  match json.try_decode<Plan>(text) {
    some(opened) => switch_to(opened, "Opened the plan.")
    none =>
      toasts.show("That file isn't a plan from this page, so nothing was changed.", kind: :error)
  }
}

fn switch_to(other: Plan, notice: Str) {
  if not planner.change(plan => plan = copy other) { return }
  selection.clear()
  toasts.show("{notice} Undo brings back what was here.")
}

// Saves the plan to a file, or offers to replace it with another.
import browser
import icons { Icon }
import json
import uploads
import widgets/menus
import widgets/toasts
import ./example
import ./planner
import ./replacing
import ./rules/plan { Plan }

pub view FileButtons() {
  <uploads.FileButton
    class="ghost"
    accept=".json"
    multiple={false}
    on.files={for file in value { open(file) }}
  >
    <Icon name={icons.folder_open}/>
    "Open"
  </uploads.FileButton>
  <menus.Menu class="ghost icon" aria-label="More">
    view label() { <Icon name={icons.ellipsis}/> }
    <menus.MenuItem on.click={download()}>"Save to a file"</menus.MenuItem>
    <menus.MenuItem
      on.click={replacing.offer(
        Plan(settings: planner.settings),
        "Start an empty plan?",
        "Removed every job and closure.",
      )}
    >
      "Start an empty plan"
    </menus.MenuItem>
    <menus.MenuItem
      on.click={replacing.offer(example.plan(), "Load the example?", "Loaded the example.")}
    >
      "Load the example"
    </menus.MenuItem>
  </menus.Menu>
}

pub fn download() {
  Files.download(File([json.encode(planner.saved_plan)], "masonry-plan.json"))
}

action open(file: File) {
  queue if running

  text = await Files.read_text(file) else ""
  match json.try_decode<Plan>(text) {
    some(opened) => replacing.offer(opened, "Open this file?", "Opened the plan.")
    none =>
      toasts.show("That file isn't a plan from this page, so nothing was changed.", kind: :error)
  }
}

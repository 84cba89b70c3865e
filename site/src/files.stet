// Saves the plan to a file, or offers to replace it with another.
import browser
import icons { Icon }
import json { Json }
import uploads
import widgets/menus
import widgets/toasts
import ./example
import ./planner
import ./replacing
import ./rules/order { Link }
import ./rules/plan { Plan, find_bad_link }
import ./rules/work { Job }
import ./words

pub view FileButtons() {
  <uploads.FileButton
    class="ghost"
    accept=".json"
    multiple={false}
    on.files={for file in value { open(file) }}
  >
    <Icon name={icons.folder_open}/>
    "Open"
  </uploads.FileButton>
  <menus.Menu class="ghost icon" aria-label="More">
    view label() { <Icon name={icons.ellipsis}/> }
    <menus.MenuItem on.click={download()}>"Save to a file"</menus.MenuItem>
    <menus.MenuItem
      on.click={replacing.offer(
        Plan(settings: planner.settings),
        "Start an empty plan?",
        "Removed every job and closure.",
      )}
    >
      "Start an empty plan"
    </menus.MenuItem>
    <menus.MenuItem
      on.click={replacing.offer(example.plan(), "Load the example?", "Loaded the example.")}
    >
      "Load the example"
    </menus.MenuItem>
  </menus.Menu>
}

pub fn download() {
  Files.download(File([json.encode(planner.saved_plan)], "masonry-plan.json"))
}

action open(file: File) {
  queue if running

  text = await Files.read_text(file) else ""
  if first_unknown_field(text) is some(name) {
    toasts.show(
      "That file has a field that this page doesn't know, “{name}”, so nothing was changed.",
      kind: :error,
    )

    return
  }

  match json.try_decode<Plan>(text) {
    some(opened) => replacing.offer(opened, "Open this file?", "Opened the plan.")
    none => toasts.show("That file {fault_of(text)}, so nothing was changed.", kind: :error)
  }
}

// A file's jobs and links, which unlike a Plan's can be read even if the links are wrong.
data LinkedJobs is Json { jobs: List<Job>, links: List<Link> }

fn fault_of(text: Str) -> Text {
  if json.try_decode<LinkedJobs>(text) is some(file)
      and find_bad_link(file.jobs, file.links) is some(bad) {
    return "has {words.bad_link(bad, file.jobs)}"
  }

  "isn't a plan from this page"
}

// The example's file has every field that a plan can have. `json.decode_strict` won't do here,
// since it stops at a file's first fault of any kind, and refuses a number such as 8.0.
fn first_unknown_field(text: Str) -> Text? {
  file = json.parse(text) catch _ { return none }
  known = json.parse(json.encode(example.plan())) catch _ { panic("the example isn't JSON") }
  first_extra_field(file.root(), known.root())
}

fn first_extra_field(value: json.Node, known: json.Node) -> Text? {
  if value.as_object() is some(fields) {
    for field in fields {
      known_field = known.get(field.name) else return field.name
      if first_extra_field(field.value, known_field) is some(extra) { return extra }
    }
  } else if value.as_list() is some(items) and known.as_list() is not none {
    for item in items {
      if first_extra_field(item, known.item(0)) is some(extra) { return extra }
    }
  }

  none
}

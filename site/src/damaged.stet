// Saved plans that couldn't be read. Each is warned of for as long as its text is in storage.
import browser
import json
import page { StorageArea }
import storage
import ./example
import ./planner { storage_key }
import ./rules/plan { Plan }

data Damaged { area: StorageArea, key: Text, text: Text }

var texts = stored_texts()

live other_tabs = storage.watch(storage_key, on.outside_change: look_again())

// A save may have come upon damage that this tab hadn't heard of.
task follow_saves {
  restart on planner.saved_plan

  look_again()
}

fn look_again() { @texts = stored_texts() }

fn stored_texts() -> Set<Text> { Set.of(find_all().map(damaged => damaged.text)) }

// Before a slot saves over text that it can't read, it copies that to "plan.unread", or to
// "plan.unread.2" and so on. Earlier versions of the page saved in `:local`.
fn find_all() -> List<Damaged> {
  var found = List<Damaged>()
  for area in [StorageArea.local, StorageArea.unsent] {
    for key in Storage.keys(area) {
      text = Storage.get(area, key) else continue
      is_unreadable = key == storage_key and json.try_decode<Plan>(text) is none
      if is_unreadable or key.starts_with("{storage_key}.unread") {
        found.push(Damaged { area, key, text })
      }
    }
  }

  found
}

// This looks afresh, since another tab may have put something else where the text was.
fn discard(text: Str) {
  for damaged in find_all() {
    if damaged.text == text { planner.erase(damaged.area, damaged.key) }
  }

  look_again()
}

pub view DamageWarnings() {
  for text in @texts {
    <div class="alert warning damaged" role="alert">
      <p>
        "A plan that was saved in this browser couldn't be read. "
        if planner.saved_plan == example.plan() { "This is the example. " }
        "The damaged text is kept until you discard it, so that you can have it mended."
      </p>
      <button class="small" on.click={Files.download(File([text], "damaged-masonry-plan.json"))}>
        "Save its text to a file"
      </button>
      <button class="small" on.click={discard(text)}>"Discard it"</button>
    </div>
  }
}

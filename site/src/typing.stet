// What's been typed in a card's field, and isn't saved yet.
import browser
import page { Window }

fn focused_field() -> HTMLInputElement? {
  field = try document.active_element?.as<HTMLInputElement>()
  if field.matches(".editor input") { field } else { none }
}

// A field is saved when it loses the focus, which it doesn't do if it's simply taken away.
pub fn save() {
  if focused_field() is some(field) { field.blur() }
}

task save_before_leaving {
  loop {
    await Window.wait_for(["pagehide"])
    save()
  }
}

// Returns false if there's nothing to take back. A field that can be typed in has its saved text in
// `data-saved`.
pub fn take_back() -> Bool {
  field = focused_field() else return false
  saved = field.get_attribute("data-saved") else return false
  typed = field.value
  if typed == saved { return false }

  // The text is typed back in, so that a field's list of matches follows it.
  field.select()
  _ = document.exec_command(:insert_text, saved)
  field.value != typed
}

// Taps and drags by a finger, which seldom holds still.
import test_tabs { BrowserTab, css, wait }
import ../pages { job, open_example_by_touch }

with test_tabs

// Lands on the middle of a piece, goes through some points that are measured from there, and lifts.
fn touch(tab: BrowserTab, piece: Str, path: [(F64, F64)]) {
  box = tab.bounding_box(piece)
  (x, y) = (box.width / 2.0, box.height / 2.0)
  tab.finger_down(piece, x, y)
  for (right, down) in path { tab.finger_move(piece, x + right, y + down) }
  tab.finger_up()
}

fn is_untouched(tab: BrowserTab) -> Bool {
  tab.count(css(".job")) == 14
    and tab.texts(css(".total")) == ["€746,530"]
    and tab.is_disabled("Undo")
}

test "a tap that moves a pixel opens its job, and presses nothing in the card that rises under it" {
  (width, height, name) = each((820, 1180, "Parapet"), (768, 1024, "Rose window"))
  tab = open_example_by_touch(width, height)
  touch(tab, job(name), [(0.0, 1.0)])
  expect is_untouched(tab)
  expect tab.value("Name") == name and not tab.is_checked("Pin its start")
}

// How the labels and a fresh blanket share the window.
import test_tabs { css }
import ./helpers { fresh_blanket, open_window }

with test_tabs

test "a phone on its side has threads wide enough to pinch, and a clear invitation" {
  set_time_limit(120s)
  tab = open_window(568, 320)
  invitation = tab.bounding_box(css(".invitation"))
  expect not tab.bounding_boxes(css(".label")).any(label => label.overlaps(invitation))
  expect fresh_blanket(568, 320).1.scale >= 7.0
}

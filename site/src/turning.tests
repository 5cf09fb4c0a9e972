// A blanket that was woven for a phone, once the phone has been turned.
import test_tabs { css, wait }
import ./helpers { open_window }

with test_tabs

// The cloth is 52 threads long, so it has to reach 25 of them each way from the middle.
test "turning a phone leaves the threads at least 6 pixels wide" {
  set_time_limit(120s)
  tab = open_window(390, 800)
  tab.resize(800, 390)
  wait(200ms)
  for x in [400.0 - 25.0 * 6.0, 400.0 + 25.0 * 6.0] {
    expect tab.color_at(css("#cloth"), x, 184.0).a > 100
  }
}

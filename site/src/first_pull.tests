// README.md's "A first pull", step by step.
import test_tabs { becomes_true, wait }
import ./grid { laptop }
import ./helpers { choose, gauge_at, hold, open_window, point }
import ./readings { ball_dyes, grams, text_of }
import ./vector { Vector }

test "a first pull goes as README.md says" with test_tabs {
  set_time_limit(240s)
  tab = open_window(laptop)
  expect text_of(tab, "header p") == "0 of 114 threads pulled out"
  point(tab, laptop.at(-1, 11))
  expect text_of(tab, "#thread, #strain, #grip")
    == "Gold weft|Pinch and pull|Grip 216 g, from 72 crossings"

  tab.pointer_down()
  wait(200ms)
  expect text_of(tab, "#strain, #pull") == "Slack|Pull 0 g"
  point(tab, laptop.at(-6, 11), time: 1s)
  expect text_of(tab, "#strain") == "Gathering" and 0 < grams(tab, "#pull") < 216

  point(tab, Vector { ..laptop.at(-6, 11), x: 5.0 }, time: 0s)
  for strain in ["Sliding", "Free"] {
    expect becomes_true(5s, () => text_of(tab, "#strain") == strain)
  }

  expect text_of(tab, "header p, #grip") == "1 of 114 threads pulled out|Grip 0 g, from 0 crossings"
  tab.pointer_up()
  expect becomes_true(10s, () => ball_dyes(tab) == ["gold"])

  choose(tab, "Darn")
  expect text_of(tab, "#hint") == "Hold on a run to darn it with gold."
  hold(tab, laptop.at(36, 11), time: 3s)
  expect text_of(tab, "header p") == "0 of 114 threads pulled out" and ball_dyes(tab) == ["grass"]
  expect gauge_at(tab, -1, 11) == "Gold weft|Grip 216 g, from 72 crossings"
}

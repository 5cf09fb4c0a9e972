import test_tabs
import ./helpers { dye_seen, open_blanket }

with test_tabs

// Row 16 is scarlet. Columns 43 to 45 are navy, 46 is gold, and 47 to 50 are pine.
test "each crossing is painted in the dye of the thread that's on top" {
  tab = open_blanket()
  seen = List.filled_by(8, i => dye_seen(tab, 43 + i, 16))
  expect seen.join(" ") == "scarlet navy navy scarlet scarlet pine pine scarlet"
  expect dye_seen(tab, 46, 18) == "gold"
  expect dye_seen(tab, 78, 16) == "grass"
}

test "each thread has a fringe in its own dye" {
  tab = open_blanket()
  expect [dye_seen(tab, -1, 16), dye_seen(tab, 72, 16), dye_seen(tab, 46, -1)]
    == ["scarlet", "scarlet", "gold"]
}

// Mend, on the page.
import test_tabs { BrowserTab, wait }
import ./grid { laptop }
import ./helpers {
  choose, gauge_at, hold, open_window, pick, press_key, pull_out, pull_out_column, pull_out_row,
  smooth_all, smooth_row, tab_to, take_hold, tug_loop,
}
import ./readings {
  ball_dyes, dye_at, is_pale, loop_points_up, marks_on, offered, overlaid_columns, pulled_count,
  text_of,
}
import ./vector { Vector }

with test_tabs

fn dyes_along_row(tab: BrowserTab, row: Int) -> List<Text> {
  laptop.along_row(row, 72).map(pixel => dye_at(tab, pixel))
}

fn dyes_down_column(tab: BrowserTab, column: Int) -> List<Text> {
  laptop.down_column(column, 42).map(pixel => dye_at(tab, pixel))
}

// Rows 11 and 16 and column 20, but for the two crossings that the loop's rim can lean over.
fn three_threads(tab: BrowserTab) -> List<Text> {
  row_16 = dyes_along_row(tab, 16)
  dyes_along_row(tab, 11) + row_16[..26] + row_16[28..] + dyes_down_column(tab, 20)
}

test "Mend brings the checks back, whichever dye is chosen, and leaves the loop" {
  set_time_limit(240s)
  tab = open_window(laptop)
  fresh = three_threads(tab)
  for row in [11, 16] { pull_out_row(tab, row) }
  pull_out_column(tab, 20)
  expect not tab.is_visible("Mend")
  choose(tab, "Darn")
  pick(tab, "Pine")
  choose(tab, "Mend")
  expect text_of(tab, "header p") == "0 of 114 threads pulled out" and tab.is_visible("Mend")
  expect offered(tab) == [] and ball_dyes(tab) == ["grass"]
  smooth_all(tab)
  expect gauge_at(tab, 49, 11) == "Gold weft|Grip 216 g, from 72 crossings"
  expect gauge_at(tab, 4, 16) == "Scarlet weft|Grip 216 g, from 72 crossings"
  expect gauge_at(tab, 20, 11) == "Pine warp|Grip 126 g, from 42 crossings"
  expect three_threads(tab) == fresh
  expect loop_points_up(tab)
}

test "M rebuilds a lost corner, but only while Darn is the tool" {
  set_time_limit(240s)
  tab = open_window(laptop)
  for row in [1, 2, 3] { pull_out_row(tab, row) }
  for column in [1, 2] {
    pull_out(tab, laptop.at(column, 43), Vector { ..laptop.at(column, 43), y: 795.0 })
  }

  press_key(tab, "m")
  expect pulled_count(tab) == 5
  press_key(tab, "5")
  expect pulled_count(tab) == 5
  press_key(tab, "m")
  expect pulled_count(tab) == 0
  smooth_all(tab)
  for (column, row, name) in [(31, 1, "Navy"), (31, 2, "Gold"), (29, 3, "Pine")] {
    expect gauge_at(tab, column, row) == "{name} weft|Grip 216 g, from 72 crossings"
  }

  for column in [1, 2, 41] {
    expect gauge_at(tab, column, 29) == "Scarlet warp|Grip 126 g, from 42 crossings"
  }

  expect dye_at(tab, laptop.at(34, -3)) == "scarlet" and dye_at(tab, laptop.at(34, -6)) == "grass"
}

test "Mend finishes a thread that's partly in, and a second press finds no run" {
  set_time_limit(240s)
  tab = open_window(laptop)
  pull_out_row(tab, 11)
  smooth_row(tab, 11)
  choose(tab, "Darn")
  hold(tab, laptop.at(10, 11), time: 1s)
  expect offered(tab) == [] and is_pale(tab, 35, 11)
  tab_to(tab, "Mend", "tab")
  press_key(tab, "enter")
  expect text_of(tab, "#hint").starts_with("Hold on a run") and not is_pale(tab, 35, 11)
  mended = dyes_along_row(tab, 11)
  press_key(tab, "space")
  expect text_of(tab, "#hint") == "There's no run to mend." and dyes_along_row(tab, 11) == mended
  for column in [-3, 1, 76] {
    expect gauge_at(tab, column, 11) == "Gold weft|Grip 216 g, from 72 crossings"
  }

  expect dye_at(tab, laptop.at(-6, 11)) == "grass" and dye_at(tab, laptop.at(79, 11)) == "grass"
}

test "M takes over from a needle that's at work, and holding it down is one press" {
  set_time_limit(240s)
  tab = open_window(laptop)
  pull_out_row(tab, 11)
  smooth_row(tab, 11)
  choose(tab, "Darn")
  take_hold(tab, laptop.at(8, 12))
  wait(800ms)
  expect overlaid_columns(tab, 11) == [33]
  tab.key_down("m")
  tab.key_repeat("m")
  tab.key_up("m")
  wait(1s)
  expect overlaid_columns(tab, 11) == [] and text_of(tab, "#hint").starts_with("Hold on a run")
  tab.pointer_up()
  expect gauge_at(tab, 1, 11) == "Gold weft|Grip 216 g, from 72 crossings"
}

test "Mend goes by the fresh blanket's dyes, and says so when one has been darned in elsewhere" {
  set_time_limit(240s)
  (is_pulled_again, dyes) = each((true, ["Gold", "Scarlet"]), (false, ["Scarlet", "Gold"]))
  tab = open_window(laptop)
  for row in [11, 16] { pull_out_row(tab, row) }
  choose(tab, "Darn")
  pick(tab, "Gold")
  hold(tab, laptop.at(30, 16))
  if is_pulled_again {
    choose(tab, "Pinch")
    pull_out_row(tab, 16)
    expect pulled_count(tab) == 2
  }

  choose(tab, "Darn")
  choose(tab, "Mend")
  expect pulled_count(tab) == 0
  expect is_pulled_again
    != (text_of(tab, "#hint") == "A dye is in use elsewhere, so another stands in.")
  smooth_row(tab, 13)
  expect gauge_at(tab, 49, 11) == "{dyes[0]} weft|Grip 216 g, from 72 crossings"
  expect gauge_at(tab, 4, 16) == "{dyes[1]} weft|Grip 216 g, from 72 crossings"
}

test "Mend tells of another dye standing in, whether or not a thread is too short as well" {
  set_time_limit(240s)
  (tab, is_tugged) = (open_window(laptop), each(true, false))
  if is_tugged { tug_loop(tab) }
  for row in [11, 16] { pull_out_row(tab, row) }
  choose(tab, "Darn")
  pick(tab, "Scarlet")
  hold(tab, laptop.at(50, 11))
  choose(tab, "Mend")
  expect pulled_count(tab) == 0
  expect text_of(tab, "#hint").contains("another stands in")
  expect text_of(tab, "#hint").contains("too short") == is_tugged
  smooth_row(tab, 16)
  expect marks_on(tab) == (if is_tugged { [21] } else { [] }, [])
  expect gauge_at(tab, 4, 16) == "Gold weft|Grip 216 g, from 72 crossings"
}

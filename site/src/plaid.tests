fn draft(binding: Binding, row: Size) -> Text {
  List.filled_by(16, column => if binding.top(column, row) == :warp { "|" } else { "-" }).join("")
}

test "a twill steps along by one thread in each row" {
  expect draft(:twill, 0) == "||--||--||--||--"
  expect draft(:twill, 1) == "|--||--||--||--|"
}

test "a plain weave alternates" {
  expect draft(:plain, 0) == "|-|-|-|-|-|-|-|-"
  expect draft(:plain, 1) == "-|-|-|-|-|-|-|-|"
}

test "a herringbone turns back after eight threads" {
  expect draft(:herringbone, 0) == "||--||--||--||--"
}

test "the stripes are mirrored about the middle" {
  plaid = each(Plaid.all)
  for place in 0..70 {
    expect plaid.dye_at(place, 70) == plaid.dye_at(69 - place, 70)
  }
}

test "the stripes follow the sett outward" {
  dyes = [20, 21, 26, 27, 30, 31, 38, 39].map(place => Plaid.hamper.dye_at(place, 40).name)
  expect dyes.join(" ") == "cream scarlet scarlet navy gold pine pine gold"
}

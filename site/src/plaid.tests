fn draft(binding: Binding, row: Size) -> Text {
  List.filled_by(16, column => if binding.top(column, row) == :warp { "|" } else { "-" }).join("")
}

test "a twill steps along by one thread in each row" {
  expect draft(:twill, 0) == "||--||--||--||--"
  expect draft(:twill, 1) == "|--||--||--||--|"
}

test "a plain weave alternates" {
  expect draft(:plain, 0) == "|-|-|-|-|-|-|-|-"
  expect draft(:plain, 1) == "-|-|-|-|-|-|-|-|"
}

test "a herringbone turns back after eight threads" {
  expect draft(:herringbone, 0) == "||--||--||--||--"

  // The first row is a twill's too. In the next, the left half steps left and the right half right.
  expect draft(:herringbone, 1) == "|--||--|-||--||-"
}

test "the stripes are mirrored about the middle" {
  plaid = each(Plaid.all)
  for place in 0..70 {
    expect plaid.dye_at(place, 70) == plaid.dye_at(69 - place, 70)
  }
}

test "the stripes follow the sett outward" {
  dyes = [20, 21, 26, 27, 30, 31, 38, 39].map(place => Plaid.hamper.dye_at(place, 40).name)
  expect dyes.join(" ") == "cream scarlet scarlet navy gold pine pine gold"
}

// The weave's claims take each thread's dye from `dye_at`, so they'd share any mistake in it.
test "each plaid has its own stripes from the middle outward, and its own binding" {
  (plaid, initials, binding) = each(
    (Plaid.hamper, "cr sc sc sc sc sc sc na na na go pi pi pi pi pi", Binding.twill),
    (Plaid.gingham, "cr cr sk sk sk sk cr cr cr cr na na na na cr cr", Binding.plain),
    (Plaid.heather, "go pl pl pl pl pl ro ro ro cr sk sk na na na na", Binding.twill),
    (Plaid.shortbread, "sc ca ca ca ca ca ca ca so so cr cr so so cr cr", Binding.herringbone),
  )

  dyes = List.filled_by(16, i => plaid.dye_at(16 + i, 32))
  expect dyes.map(dye => Text(dye.name.first_bytes(2))).join(" ") == initials
  expect plaid.binding == binding
}

test "a pushed crossing shoves the ones that it reaches, and no others" {
  var spacing = Spacing(8)
  spacing.push_forward(4, 100)
  spacing.push_back(3, -50)
  expect spacing.shifts == [0, 0, -12, -50, 100, 62, 24, 0]
}

test "a new gap closes an old one that's in its way" {
  var spacing = Spacing(4)
  spacing.push_back(2, -100)
  spacing.push_forward(1, 50)
  expect spacing.shifts == [-24, 50, 12, 0]
}

test "easing puts everything back in the end" (pushes: List<(u8, i8)>) {
  var spacing = Spacing(6)
  for (slot, shift) in pushes {
    if shift > 0 {
      spacing.push_forward(slot % 6, shift)
    } else {
      spacing.push_back(slot % 6, shift)
    }
  }

  for _ in 0..20 {
    for slot in 0..6 { spacing.ease_back(slot, 20) }
  }

  expect spacing.shifts == [0, 0, 0, 0, 0, 0]
}

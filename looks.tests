test "a fade starts from any opacity, and ends exactly" {
  expect fraction(fade(opaque / 2, 0, whole / 2)) == 0.25
  expect fraction(fade(opaque / 2, opaque, whole / 2)) == 0.75
  expect fade(3, opaque, 0) == 3 and fade(3, opaque, whole) == opaque
}

test "the faintest box can be seen until its fade is over" {
  expect fraction(fade(1, 0, whole - 1)) > 0.0 and fraction(fade(1, 0, whole)) == 0.0
}

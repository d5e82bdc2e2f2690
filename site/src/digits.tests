fn typed(keys: [Str]) -> Digits {
  var digits = Digits {}
  for key in keys { digits.note_key(key) }
  digits
}

test "a row goes on past a slash, and ends at an erasure or an arrow" {
  expect typed(["0", "6", "/", "3"]).row == "063"
  expect typed(["1", "3", each("Backspace", "ArrowUp"), "6"]).row == "6"
}

test "a row outlasts a move, until she types or picks something else" {
  var digits = typed(["1", "3"])
  digits.note_change()
  digits.note_move()
  expect digits.row == "13"
  if each(true, false) { digits.note_key("/") } else { digits.note_change() }
  expect digits.row == ""
}

fn pressed(key: Str, code: Str, shift: Bool = false) -> Move? {
  move_for_digit(KeyEvent { key, code, shift }, Jumps { level_2: true, level_3: true })
}

test "Shift with a level's key goes back, whatever symbol that types" {
  expect pressed(each("@", "\"", "3", "Dead"), "Digit2", shift: true) == some(:previous_level_2)
}

test "on a French keyboard, whose digits need Shift, the key alone still goes forward" {
  expect pressed("é", "Digit2") == some(:next_level_2)
  expect pressed("2", "Digit2", shift: true) == some(:previous_level_2)
}

test "a digit from the keypad or the screen works, but the keypad's arrows aren't levels" {
  expect pressed("3", each("Numpad3", "")) == some(:next_level_3)
  expect pressed("ArrowDown", "Numpad2") is none
}

expect pressed("@", "Quote", shift: true) is none

test "each level's key is its own digit, and Shift goes back" {
  for move in Move.all {
    level = move.level else continue
    expect key_for(move) == :digit(level, with_shift: not move.is_forward)
  }
}

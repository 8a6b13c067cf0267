fn opening() -> Text { write(Kingdom.opening(1)) }

test "a save that's cut off anywhere is refused" {
  whole = opening()
  expect read(whole) is not none and read(whole.first_bytes(whole.size - 1)) is none
  for part in 0..50 {
    expect read(whole.first_bytes(whole.size * part / 50)) is none
  }
}

test "a name is taken however it's capitalized" {
  var roster = Roster()
  roster.join("Zoë", "first")
  expect roster.join("ZOË", "second") fails :name_taken
  expect roster.seat_of("first") == 0
  expect roster.seat_of("second") is none
}

test "a full party takes nobody else" {
  var roster = Roster()
  for i in 0..max_guests { roster.join("guest{i}", "token{i}") }
  expect roster.join("late", "token") fails :party_full
}

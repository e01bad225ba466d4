const home: Addr = :v4(1)

test "a name is taken however it's capitalized" {
  var roster = Roster(max_guests)
  roster.join(PhoneId(1), home, "Zoë", "first", free: [])
  expect roster.join(PhoneId(2), home, "ZOË", "second", free: []) fails :name_taken
  expect roster.seat_of(PhoneId(1)) == 0
  expect roster.seat_of(PhoneId(2)) is none
}

test "a name is taken even with a zero-width space after it" {
  var roster = Roster(max_guests)
  roster.join(PhoneId(1), home, "ann", "first", free: [])
  expect roster.join(PhoneId(2), home, "ann\u{200b}", "second", free: []) fails :name_taken
}

test "a full party takes nobody else" {
  var roster = Roster(max_guests)
  for i in 0..max_guests {
    roster.join(PhoneId(i), home, "guest{i}", "token{i}", free: [])
  }

  expect roster.join(PhoneId(-1), home, "late", "token", free: []) fails :party_full
}

test "only the whole token resumes a guest" {
  var roster = Roster(max_guests)
  roster.join(PhoneId(1), home, "ann", "secret", free: [])
  roster.disconnect(PhoneId(1), 0)
  expect roster.seat_of(PhoneId(1)) is none
  expect roster.resume(PhoneId(2), each("", "secre", "secrets", "ann")) fails :bad_token
  expect roster.resume(PhoneId(2), "secret") == "ann"
  expect roster.seat_of(PhoneId(2)) == 0
}

test "leaving signs out every phone, and frees the name" {
  var roster = Roster(max_guests)
  roster.join(PhoneId(1), home, "ann", "old", free: [])
  _ = roster.resume(PhoneId(2), "old")
  roster.leave(0)
  roster.join(PhoneId(3), home, "Ann", "new", free: roster.vacated())
  expect roster.seat_of(PhoneId(3)) == 0
  expect roster.seat_of(PhoneId(each(1, 2))) is none
  expect roster.resume(PhoneId(4), "old") fails :bad_token
}

test "a guest is absent only while none of their phones is connected" {
  var roster = Roster(max_guests)
  roster.join(PhoneId(1), home, "ann", "secret", free: [])
  _ = roster.resume(PhoneId(2), "secret")
  roster.disconnect(PhoneId(1), 10)
  expect roster.next_departure() is none
  roster.disconnect(PhoneId(2), 20)
  roster.disconnect(PhoneId(2), 30)
  expect roster.next_departure() == (20 + max_absence, 0)
  _ = roster.resume(PhoneId(3), "secret")
  expect roster.next_departure() is none
}

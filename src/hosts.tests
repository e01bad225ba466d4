test "only the whole key admits a host" {
  door = Door("open-sesame-123")
  _ = door.admit("open-sesame-123")
  wrong = each("", "open-sesame-12", "open-sesame-124", "open-sesame-1234", "OPEN-SESAME-123")
  expect door.admit(wrong) fails :bad_token
}

expect Door(none).admit(each("", "open-sesame-123")) fails :bad_token

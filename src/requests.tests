expect parse(" join  Zoë ") == :join("Zoë")
expect parse("dance") fails :unknown_command
expect parse([0xff]) fails :unknown_command

test "a name is one word that's safe to show" {
  name = each("", "ann lee", "ann\u{a0}lee", "ann\rok", "\u{202e}nna", "\u{200b}", "a".repeat(65))
  expect parse("join {name}") fails :bad_name
}

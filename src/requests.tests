expect parse(" join  Zoë ") == :guest(:join("Zoë"))
expect parse("dance") fails :unknown_command
expect parse([0xff]) fails :unknown_command

test "a name is one word that's safe to show" {
  name = each("", "ann lee", "ann\u{a0}lee", "ann\rok", "\u{202e}nna", "\u{200b}", "a".repeat(65))
  expect parse("{each("join", "ban", "unban")} {name}") fails :bad_name
}

test "a name or a title that shows as nothing is blank" {
  expect parse("join \u{3164}") fails :bad_name
  expect parse("add 215 ABBA | \u{ad}") fails :bad_title
}

expect parse("unvote 7") == :guest(:vote(7, false))
expect parse("vote") fails :bad_arguments
expect parse("list all") fails :bad_arguments
expect parse(each("pause 5", "play 1", "remove", "remove x")) fails :bad_arguments

expect parse("add 215 Sigur Rós|  Hoppípolla | live ")
  == :guest(:add(Track { artist: "Sigur Rós", title: "Hoppípolla | live", length: 215_000 }))

expect parse("add 215 Waterloo") fails :bad_arguments
expect parse("add 215 | Waterloo") fails :bad_artist
expect parse("add 1 a | b") is :guest(:add(Track { length: 1_000, .. }))
expect parse("add 1200 a | b") is :guest(:add(Track { length: 1_200_000, .. }))

test "a length is from a second to twenty minutes" {
  seconds = each("0", "-5", "1201", "3:35", "9223372036854775807", "99999999999999999999")
  expect parse("add {seconds} ABBA | Waterloo") fails :bad_length
  expect parse("length 7 {seconds}") fails :bad_length
}

expect parse("length 7 1") == :guest(:correct(7, 1_000))
expect parse(" length  7  1200 ") == :guest(:correct(7, 1_200_000))
expect parse(each("length 7 ", "length x 0")) fails :bad_arguments

test "a title is safe to show" {
  title = each("", " ", "a\rdrop 1", "a\u{2028}b", "\u{1b}[2J", "a".repeat(257))
  expect parse("add 215 ABBA | {title}") fails :bad_title
}

test "any line is parsed or refused" (command: Text, arguments: List<u8>) {
  _ = parse(concat([each("add ", "add 1 ", "join ", "length 1 ", command), arguments])) catch _ {
    return
  }
}

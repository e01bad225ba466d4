// Correcting a song's length.
import server/scenarios { wait }
import ../main {
  act_at_once_and_compare_copies, add_songs, command, ids, join, key, last_number, listing, receive,
  send, start_times, with_host,
}

fn with_ann_and_bob(scenario: fn()) {
  with_host(() => {
    for name in ["ann", "bob"] { _ = join(name) }
    scenario()
  })
}

fn correct(guest: Str, id: Int, seconds: Int) {
  expect send(guest, "length {id} {seconds}\n") == "ok\n"
}

test "a correction that's refused changes nothing" with scenarios {
  with_ann_and_bob(() => {
    add_songs("ann", 100, [1])
    _ = send("speaker", "watch\n")
    expect send("ann", "length\nlength 1\nlength x 50\n") == "error bad_arguments\n".repeat(3)
    for arguments in ["1 0", "1 1201", "1 x", "1 50 60", "99 0"] {
      expect send("ann", "length {arguments}\n") == "error bad_length\n"
    }

    expect send("ann", "length 99 50\n") == "error no_such_song\n"
    expect send("stranger", "length 1 50\nlength 99 50\n") == "error not_joined\n".repeat(2)
    expect send("bob", "length 1 50\nhost {key}\nlength 1 50\n")
      == "error not_yours\nok\nerror not_yours\n"
    expect receive("speaker") == "" and listing()[0][4] == "100"
  })
}

test "every phone is told of a new length, and not of the same one" with scenarios {
  with_ann_and_bob(() => {
    add_songs("ann", 100, [1, 2, 3])
    start = start_times()[0]
    expect send("speaker", "watch\n").contains("\nend 3 {start}\nok ")
    correct("ann", 2, 150)
    expect receive("speaker") == "length 2 150\nend 4 {start}\n"
    expect start_times() == [start, start + 100_000, start + 250_000]
    expect send("late", "watch\n").contains("\nadd 2 1 ann 150 0 A2 | 2\n")
    correct("ann", 2, 150)
    expect receive("speaker") == ""
  })
}

test "the songs that are waiting are ordered by the new length" with scenarios {
  with_ann_and_bob(() => {
    add_songs("ann", 100, [1, 2, 3])
    add_songs("bob", 100, [4, 5])
    expect ids() == "1 2 4 5 3"
    start = start_times()[0]
    _ = send("speaker", "watch\n")
    correct("bob", 4, 300)
    expect receive("speaker") == "move 5 3\nlength 4 300\nend 6 {start}\n"
    expect ids() == "1 2 4 3 5" and start_times()[4] == start + 600_000
    correct("bob", 4, 100)
    expect ids() == "1 2 4 5 3"
  })
}

test "a corrected song keeps its votes, and is no newer" with scenarios {
  with_ann_and_bob(() => {
    add_songs("ann", 100, [1, 2, 3, 4, 5])
    expect send("bob", "vote 5\n") == "ok\n"
    expect ids() == "1 2 5 3 4"
    start = start_times()[0]
    correct("ann", 5, 200)
    correct("ann", 3, 200)
    expect ids() == "1 2 5 3 4" and listing()[2][5] == "1"
    expect start_times()[4] == start + 600_000
  })
}

test "the playing song's new length counts in its guest's turns" with scenarios {
  with_ann_and_bob(() => {
    add_songs("ann", 100, [1])
    add_songs("bob", 100, [2, 3])
    add_songs("ann", 100, [4])
    expect ids() == "1 2 4 3"
    start = start_times()[0]
    correct("ann", 1, 300)
    expect ids() == "1 2 3 4"
    expect start_times() == [start, start + 300_000, start + 400_000, start + 500_000]
  })
}

test "the playing song ends at its new length, longer or shorter" with scenarios {
  with_ann_and_bob(() => {
    expect send("ann", "add 2 A | 1\nadd 100 B | 2\nlength 1 4\n") == "ok 1\nok 2\nok\n"
    start = start_times()[0]
    wait(4s)
    second_start = last_number(send("speaker", "watch\n").cut_text("\nok ").0)
    expect ids() == "2" and 0 <= second_start - (start + 4_000) <= 10
    correct("ann", 2, 3)
    wait(3s)
    update = receive("speaker")
    expect update.starts_with("length 2 3\nend 5 {second_start}\ndrop 2\nend 6 ")
    expect 0 <= last_number(update) - (second_start + 3_000) <= 10
  })
}

test "a length can be corrected during a pause" with scenarios {
  with_ann_and_bob(() => {
    add_songs("ann", 100, [1, 2])
    start = start_times()[0]
    at = command("pause")
    expect send("speaker", "watch\n").contains("\nend 3 {start} paused {at}\nok ")
    correct("ann", 1, 60)
    expect receive("speaker") == "length 1 60\nend 4 {start} paused {at}\n"
    expect start_times() == [start, start + 60_000]
  })
}

test "a song that's corrected to less than was heard ends, and costs what was heard"
    with scenarios {
  is_paused = each(false, true)
  with_ann_and_bob(() => {
    add_songs("ann", 1_200, [1])
    add_songs("bob", 100, [2, 3, 4, 5])
    add_songs("ann", 100, [6])
    start = start_times()[0]
    wait(250s)
    if is_paused { _ = command("pause") }
    _ = send("speaker", "watch\n")
    correct("ann", 1, 1)
    if is_paused {
      wait(10m)
      expect ids() == "1 2 3 4 6 5" and start_times()[..2] == [start, start + 1_000]
      _ = command("play")
    }

    expect ids() == "2 3 4 6 5"
    expect receive("speaker").contains("length 1 1\nend {if is_paused { 8 } else { 7 }} {start}")
  })
}

test "corrections that arrive at once leave every copy the same" with scenarios {
  with_ann_and_bob(() => {
    add_songs("ann", 100, [1, 2, 3])
    add_songs("bob", 100, [4, 5])
    wait(2s)
    act_at_once_and_compare_copies([
      ("ann", "watch\nlength 1 1\nlength 3 300\nlength 4 9\nvote 5\nlength 2 50\n"),
      ("bob", "length 4 400\nwatch\nvote 3\nlength 5 70\nlength 3 9\n"),
      ("host", "watch\npause\nremove 2\nplay\n"),
    ])
    expect listing().map(words => "{words[1]} {words[4]} {words[5]}").sorted()
      == ["3 300 1", "4 400 0", "5 70 1"]
  })
}

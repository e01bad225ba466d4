# Reviews
Both bugs below have since been fixed, and the owner has settled all fifteen questions. README.md gives
the rules and the limits as they are now.

## 2027-01-07, at 2302374
One small bug, in matching Turkish capitals. None was found in the order, the times or the phones'
copies.

### What was tried
All of it was on the built server, over TCP.
- 240 random parties of 250 steps, with corrections, pauses and bans, against a model written
  afresh. The order, the votes, the versions and the number of moves all agreed.
- 30 phones acting at once as songs ended, and one that didn't read. Every copy was the same.
- 10,000 songs. A change took 3 to 80 ms, and updates of up to 1,014 moves were the shortest possible.
  With 300 connections flooding votes, others were answered within 0.2 s, and songs ended on time.
- Odd text and numbers, the longest lines, a line cut short or sent in two parts, a half-closed
  connection, a minute's silence, bad keys and a shutdown.

An absent guest's hour wasn't waited out.

### Bugs
1. **Turkish names and artists don't match in capitals.** NOTES.md says that "names and artists match
   whatever their capitals". With a dotted or dotless i, they don't.

   | Input | Right answer | What it did |
   |-|-|-|
   | `join ipek`, then `join İpek` on another connection | `error name_taken` | `ok`, as a second guest |
   | `join Işık`, then a host's `ban IŞIK` | `ok` | `error no_such_guest` |
   | One guest adds songs by `Tarkan`, `Barış Manço`, `BARIŞ MANÇO` and `Sezen` | 1 2 4 3, as with `Baris Manco` and `BARIS MANCO` | 1 2 3 4, with one artist twice running |

### For the owner to decide
Each was seen, and could hurt a guest, but may be what you want. README.md or NOTES.md names the gap
behind each of the first five.

1. **Should a song that's lengthened keep its place as next?** bob adds songs of 2, 2 and 100 seconds
   (1 to 3), and ann two of 1 second (4 and 5). As 4 begins, she corrects both to 1,200. The order stays
   4 5 3, so bob waits forty minutes. Had she given 1,200 at first, it would be 4 3 5, and twenty. She's
   charged for it, but that costs her nothing if she adds no more.
2. **Should a guest who adds one song at a time be owed anything?** ann queues songs of 6 seconds, and
   bob adds one of 1 second whenever his last begins. They take turns, so she's heard six times as long,
   for as long as that goes on.
3. **Should a ban follow the person more closely?**
   - bob leaves, a stranger joins as `bob` from elsewhere, and a host bans `bob`. The real bob then
     gets `error banned` under any name.
   - One phone joins as `m1` and `m2`. After `ban m1`, it still adds songs as `m2`. A host isn't told
     which names share an address.
   - A guest who has only used `resume` from a second address joins from there after their ban.
4. **Should someone with many addresses be able to fill the party?** 67 addresses took all 200 seats
   and hung up, and the next guest got `error party_full`. By NOTES.md, those seats are held for an hour.
5. **Should a name keep its time when it loses its seat?** With 200 names used, x plays a song and
   leaves, and so does a guest who has played none. y and z take the two seats, y leaves, and x joins
   again. x now has y's seat and time, and their next song is listed a place sooner. So rules 8 and 13
   of NOTES.md hold of a seat, and not of a name.
6. **Should a mark of text direction be refused?** A title or an artist with U+200E or U+200F, as
   pasted Hebrew or Arabic may have, gets `error bad_title` or `error bad_artist`. The guest can't see
   why, and other invisible characters are accepted.
7. **Is U+2800, the empty Braille cell, blank?** It shows as nothing, but is accepted as a whole name or
   title. `ann` followed by it joins beside `ann`, and a host's `ban ann` would name the wrong one.
8. **Should an empty line close the connection?** It gets `error unknown_command`, so a stray Enter in
   `nc` hangs up. A guest who didn't keep their token then has to take another name.

## 2027-01-07, at d848944
A second look, where the first didn't. One small bug, which needs a slow phone and a long queue of few
artists. The Turkish bug and the eight questions above still stand.

### What was tried
All of it was on the built server, over TCP.
- An absent guest's hour, waited out after six ways of losing a connection. Each guest left on time,
  a `resume` began the hour again, and a second phone or a silent one kept its guest. When 199 guests
  left at once from 8,200 songs, no song ended late and a watcher's copy stayed right.
- Queues built for the most moves. Updates of up to 4,968 moves were the shortest possible, and took
  at most 25 ms.
- Watchers on slow links, who send requests while they're behind. That found the bug.
- On 10,000 songs with the longest text: 200 strangers flooding `list` and `watch`, 600 who never read,
  and 5,000 phones of one guest hanging up at once. Others were answered within 30 ms, songs ended on
  time, and the server used at most 120 MB.
- 5,161 pairs of letters that differ in case or in how an accent is typed. Only Turkish ı and I differed.
- Bad options, a port in use, IPv6, a server frozen for seven seconds, a kill and a restart, and a line
  sent a byte at a time between updates.

Several IPv6 addresses at once weren't tried, since loopback has only one.

### Bugs
1. **A slow phone can be minutes behind without getting a `clear`, and its requests wait too.**
   - **Input.** 200 guests add 50 songs each, each drawn at random from 180, 210 or 240 seconds and from
     two artists. A host sends `watch`, and then reads 100 KB a second, with a 64 KB receive buffer.
     The sixth guest corrects their first song 200 times in five seconds, to 240 and 180 by turns. Five
     seconds later, the host sends `pause`.
   - **Right answer.** The music stops, and the host's copy is current, within seconds. README.md says
     that "a phone that falls far behind gets a `clear` in place of the updates that it missed", and
     the whole queue is 0.3 MB, or three seconds of reading.
   - **What it did.** It sent 21 MB of old updates and no `clear`. The music played on for 138 seconds,
     and the `ok` came after 205. That happened in both runs. The music played on for 29 seconds with
     60 guests, and for 12 with 200 guests and 1 MB a second. There was no delay with 100 artists.

### For the owner to decide
Each was seen, and could hurt a guest, but may be what you want. They're numbered on from those above.

9. **Should a `join` be safe to repeat?** A phone sends `join ann`, and drops before it reads the token.
   Its next `join ann` gets `error name_taken`, since the name is held for the hour. After three such
   names, a fourth gets `error too_many_names`, so the guest is shut out. A host's `ban` and `unban`
   free the name, but README.md doesn't say so.
10. **Should another guest be able to hold back my most-voted song?** ann has four songs waiting, and the
    one by Queen has five votes. bob, whose turns come between hers, gives `Queen` as the artist of all
    his songs. Hers is then listed last, behind her three with no votes.
11. **Should wrong keys be slowed, or logged?** One address tried about 11,800 keys a second, and the
    server printed nothing. A key that's a common phrase wouldn't last long. The key also shows in the
    list of processes, as README.md warns, and there's no other way to give it.
12. **Is three names to an address the right default?** One phone that joins as `m0`, `m1` and `m2` gets
    three songs to each of ann's. SPEC.md's promise about shares then holds only of names.
13. **Should a ban bar a guest who was already here from the same address?** ann and bob share one, and
    a host bans ann. bob stays, but once he leaves, `join bob` gets `error banned`.
14. **Should text match as it looks?**
    - `Guns N' Roses` and `Guns N’ Roses`, with the curly apostrophe that many phones type, are two
      artists, and are listed together when they could be parted. So are `Beyoncé` and `Beyonce`.
    - `аnn`, with a Cyrillic а, joins beside `ann`, so a host can't tell which to ban.
    - The flags of England and Scotland, as names, count as the same one.
15. **Should half a line close a guest's connection?** A guest who sends `vote` with no line ending gets
    `bye idle` 30 seconds later. README.md and NOTES.md give no such limit. It would catch someone typing
    slowly in a client that sends each key.

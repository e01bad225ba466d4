# Reviews

## 2027-01-07, at 2302374
One small bug, in matching Turkish capitals. None was found in the order, the times or the phones'
copies.

### What was tried
All of it was on the built server, over TCP.
- 240 random parties of 250 steps, with corrections, pauses and bans, against a model written
  afresh. The order, the votes, the versions and the number of moves all agreed.
- 30 phones acting at once as songs ended, and one that didn't read. Every copy was the same.
- 10,000 songs. A change took 3 to 80 ms, and updates of up to 1,014 moves were the shortest possible.
  With 300 connections flooding votes, others were answered within 0.2 s, and songs ended on time.
- Odd text and numbers, the longest lines, a line cut short or sent in two parts, a half-closed
  connection, a minute's silence, bad keys and a shutdown.

An absent guest's hour wasn't waited out.

### Bugs
1. **Turkish names and artists don't match in capitals.** NOTES.md says that "names and artists match
   whatever their capitals". With a dotted or dotless i, they don't.

   | Input | Right answer | What it did |
   |-|-|-|
   | `join ipek`, then `join İpek` on another connection | `error name_taken` | `ok`, as a second guest |
   | `join Işık`, then a host's `ban IŞIK` | `ok` | `error no_such_guest` |
   | One guest adds songs by `Tarkan`, `Barış Manço`, `BARIŞ MANÇO` and `Sezen` | 1 2 4 3, as with `Baris Manco` and `BARIS MANCO` | 1 2 3 4, with one artist twice running |

### For the owner to decide
Each was seen, and could hurt a guest, but may be what you want. README.md or NOTES.md names the gap
behind each of the first five.

1. **Should a song that's lengthened keep its place as next?** bob adds songs of 2, 2 and 100 seconds
   (1 to 3), and ann two of 1 second (4 and 5). As 4 begins, she corrects both to 1,200. The order stays
   4 5 3, so bob waits forty minutes. Had she given 1,200 at first, it would be 4 3 5, and twenty. She's
   charged for it, but that costs her nothing if she adds no more.
2. **Should a guest who adds one song at a time be owed anything?** ann queues songs of 6 seconds, and
   bob adds one of 1 second whenever his last begins. They take turns, so she's heard six times as long,
   for as long as that goes on.
3. **Should a ban follow the person more closely?**
   - bob leaves, a stranger joins as `bob` from elsewhere, and a host bans `bob`. The real bob then
     gets `error banned` under any name.
   - One phone joins as `m1` and `m2`. After `ban m1`, it still adds songs as `m2`. A host isn't told
     which names share an address.
   - A guest who has only used `resume` from a second address joins from there after their ban.
4. **Should someone with many addresses be able to fill the party?** 67 addresses took all 200 seats
   and hung up, and the next guest got `error party_full`. By NOTES.md, those seats are held for an hour.
5. **Should a name keep its time when it loses its seat?** With 200 names used, x plays a song and
   leaves, and so does a guest who has played none. y and z take the two seats, y leaves, and x joins
   again. x now has y's seat and time, and their next song is listed a place sooner. So rules 8 and 13
   of NOTES.md hold of a seat, and not of a name.
6. **Should a mark of text direction be refused?** A title or an artist with U+200E or U+200F, as
   pasted Hebrew or Arabic may have, gets `error bad_title` or `error bad_artist`. The guest can't see
   why, and other invisible characters are accepted.
7. **Is U+2800, the empty Braille cell, blank?** It shows as nothing, but is accepted as a whole name or
   title. `ann` followed by it joins beside `ann`, and a host's `ban ann` would name the wrong one.
8. **Should an empty line close the connection?** It gets `error unknown_command`, so a stray Enter in
   `nc` hangs up. A guest who didn't keep their token then has to take another name.

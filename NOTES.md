# Notes

## Open questions
- Should U+0345, the Greek iota that's written below a letter, count for nothing in an artist? It's
  among the accents that should, but `ᾳ` has always matched its capitals `ΑΙ`, and so `αι`. Rule 22 comes
  first, so it counts as `ι`, and `ᾳ` doesn't match `α`.

## Rules that must always hold
1. Nobody's song goes ahead of mine if they've had more time than I have, however many they add. The
   exception is one that was already announced as next.
2. A vote reorders only the songs of the guest who added that song.
3. The song that's playing plays to its end, and the song announced as next plays next, unless its
   guest withdraws it, or a host removes it or bans them.
4. Every phone, however slow, comes to list the same songs in the same order, with the same start
   times, without reading a long history first.
5. My song stays in the queue until it has played once, or I withdraw it or leave, or a host removes
   it or bans me.
6. An artist isn't played twice running if a guest whose turn it is has something else waiting
   when the song is announced.
   Rule 2 comes first, so a vote can list two together, but the next song is always chosen afresh.
7. I'm charged for what was heard of my songs, and nothing that another guest does changes my time.
   A host who cuts my song short only brings that charge forward.
8. While I have a song waiting, no other name is heard for more than forty minutes longer than mine,
   apart from catching up with me.
9. A request acts only for its own guest, apart from a host's five. One that's refused changes nothing.
10. Nobody is told another guest's token.
11. No address joins under more names than the limit.
12. A guest with a song in the queue is never counted as more than forty minutes behind any other.
13. Nobody's time is ever lowered.
14. Only the guest who added a song can withdraw it, and never someone who later takes their name.
15. Only a connection that has given the key can pause, play, remove, ban or unban, and the server
    never gives the key away.
16. A pause costs nobody any time, and no part of a song is lost or played twice.
17. While a name is banned, it has no song or vote in the queue.
18. Only the guest who added a song can change its length.
19. A correction changes no other song's length, and nobody's votes.
20. Every phone shows a corrected length, and the start times that follow from it.
21. Names, artists and titles are shown as they were typed, and none can pass for a line of its own.
22. Two texts that matched in an earlier version still match.

## Other rules
The owner has settled these:
- A latecomer isn't owed the time that they missed.
- Nobody jumps their turn to keep artists apart, and the order looks back only one song.
- Anyone may vote for any song. A vote may shift start times, and may move other guests' songs later,
  when artists are parted afresh.
- Leaving keeps the announced songs.
- A reused seat keeps its time.
- A restart begins a new party.

The rest:
- A song that's added to an empty queue starts at once, and each song ends at the length it was last
  given, not counting pauses.
- A playing song may be corrected to less than has been heard. It then ends at once, or at `play` if
  it's paused. Phones show the new length, but by rules 1 and 7 its guest is charged for all that was
  heard, and the rest are ordered by that.
- A correction doesn't go back over a time that was raised, or a next song that was chosen, by the old
  length.
- A guest who withdraws their song as it plays is charged for the part that was heard.
- Each guest has one vote for each song, including their own. Repeating a vote changes nothing.
- The same song may be added twice, so check the queue before retrying an `add` that got no reply.
- Look-alike letters from two alphabets differ, and so do letters such as `ø` and `o`, which Unicode
  doesn't split into a letter and an accent.
- A dot above any `i` counts for nothing in a name, even if that `i` has other accents.
- An artist can't contain `|`.
- A name counts against each address that joins under it. Each IPv6 address counts by itself.
- A dropped connection isn't leaving. A guest has left after an hour with no phone connected.
- Leaving ends the token, so only a host can then remove that guest's announced songs. Once those have
  gone, whoever joins under the name has that guest's time.
- Once 200 names have been used, a newcomer takes the place of a guest who has left and has no song
  in the queue. It's the one with the least time, and the newcomer takes on that time and their
  place in a tie.
- A connection may send 100 requests at once, and is then slowed to 20 a second.
- A slow phone's request may take effect well before its reply arrives.
- A connection that isn't a guest's, a host's or watching is closed after a minute of silence, and any
  is closed after a minute without reading what it's sent.
- Once three quarters of the server's connections are in use, an address that has 16 gets no more.
- `host` with no key counts as a wrong key, and a wrong key closes even a host's connection.
- A host who leaves as a guest, or is banned, is still a host. A barred address may still become one.
- If a pause comes just as a song's length is up, that song may stay at the front until `play`. Its
  guest isn't charged for running over.
- Only joining ties an address to a name, so a ban doesn't bar one that has only resumed with its token.

# Notes

## Rules that must always hold
Time is counted for a seat. Each name has one of the 200 seats, and once all have been used, a
newcomer takes over the seat of a guest who has left, and its time.

**Time**

1. Nobody's song goes ahead of mine if they've had more time than I have, however many they add. The
   exception is one that was already announced as next.
2. I'm charged for what was heard of my songs, and nothing that another guest does changes my time.
   A pause costs nobody any time, and a host who cuts my song short only brings the charge forward.
3. While I have a song waiting, no other seat is heard for more than forty minutes longer than mine,
   apart from catching up with me. While I have any song in the queue, my seat is never counted as
   more than forty minutes behind another.
4. No seat's time is ever lowered.

**The queue**

5. My song stays in the queue until it has played once, and once it's playing or announced as next,
   it keeps its turn and plays to its end. It goes sooner only if I withdraw it, I leave before it's
   announced, or a host removes it or bans me. A pause neither loses nor repeats any part of it.
6. A vote reorders only the songs of the guest who added that song.
7. An artist isn't played twice running if a guest whose turn it is has something else waiting when
   the song is announced. Rule 6 comes first, so a vote can list two together, but the next song is
   always chosen afresh.
8. A correction changes no other song's length, and nobody's votes.

**The phones**

9. Every phone, however slow, comes to list the same songs in the same order, with their latest
   lengths and the start times that follow from them, without reading a long history first.
10. Names, artists and titles are shown as they were typed, and none can pass for a line of its own.

**Who may do what**

11. A guest's request acts only for that guest. So only the guest who added a song can withdraw it or
    change its length, and never someone who later takes their name.
12. Only a connection that has given the host's key can pause, play, remove, ban or unban.
13. A request that's refused changes nothing.
14. The server never gives away the host's key, or another guest's token.
15. No address joins under more names than the limit.
16. While a name is banned, it has no song or vote in the queue.

## Other rules
**The order**
- A song that's added to an empty queue starts at once, and each song ends at the length it was last
  given, not counting pauses.
- Nobody jumps their turn to keep artists apart, and the order looks back only one song.
- Each guest has one vote for each song, including their own. Repeating a vote changes nothing.
- A vote may shift start times, and may move other guests' songs later, when artists are parted afresh.
- When a guest leaves, only the songs of guests who lose a vote can move, unless songs of the one who
  left go too. Then the rest are ordered afresh.
- If a playing song is corrected to less than has been heard, phones show the new length, but the rest
  are ordered by what was heard.
- A correction doesn't go back over a time that was raised, or a next song that was chosen, by the old
  length.
- If a pause comes just as a song's length is up, that song may stay at the front until `play`. Its
  guest isn't charged for running over.

**Names and seats**
- Look-alike letters from two alphabets differ, and so do letters such as `ø` and `o`, which Unicode
  doesn't split into a letter and an accent.
- A dot above any `i` counts for nothing in a name, even if that `i` has other accents.
- A name counts against each address that joins under it. Each IPv6 address counts by itself.
- Leaving ends the token, so only a host can then remove that guest's announced songs. Once those have
  gone, whoever joins under the name has that guest's time.
- Of the seats whose guests have left and have no song in the queue, a newcomer to a full party takes
  the one with the least time, and also takes on its place in a tie.

**Hosts**
- `host` with no key counts as a wrong key, and a wrong key closes even a host's connection.
- A host who leaves as a guest, or is banned, is still a host. A barred address may still become one.
- Only joining ties an address to a name, so a ban doesn't bar one that has only resumed with its token.

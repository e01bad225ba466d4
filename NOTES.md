# Notes

## Open questions
- **Is a latecomer owed the time that they missed?** We say no. Otherwise someone who came two hours
  late would have the speakers to themselves. They start level with whoever has had the least.
- **May a guest jump their turn to keep an artist's songs apart?** We say no, since the spec says
  "never" of fairness and "where it can" of artists.
- **Should the order look ahead to keep artists apart?** Today it looks back one song. So a guest's
  waiting Cher, ABBA, ABBA play in that order, though ABBA, Cher, ABBA would part them. Looking ahead
  would more often override votes, and the order in which songs were added.
- **Whose are "a guest's own songs" in a vote?** We say the guest's who added the song, so anyone may
  vote for any song. The other reading lets a guest vote only for their own. A vote can also move
  other guests' songs later, when a song comes or goes and the artists are parted afresh.
- **May a vote shift other guests' start times?** We let it. If it brings a longer song forward, that
  guest's later turns come later, as fairness demands. The other songs keep their order.
- **Does leaving withdraw the song announced as next?** We say no. Its guest can withdraw it first.
- **Should a name be kept for a guest who has left?** Today anyone may join under it, and can then
  withdraw that guest's playing or next song. The alternative is to need the old token to come back.
- **Should a newcomer to a reused seat start afresh?** Today they take on its last guest's time, so
  they can wait for songs that weren't theirs. Starting afresh would make changing names pay more.
- **Should a party outlive the server?** The spec doesn't ask for it, so a restart begins a new one.

## Rules that must always hold
1. Nobody's song goes ahead of mine if they've had more time than I have, however many they add. The
   exception is one that was already announced as next.
2. A vote reorders only the songs of the guest who added that song.
3. The song that's playing plays to its end, and the song announced as next plays next, unless its
   guest withdraws it.
4. Every phone lists the same songs in the same order, with the same start times.
5. My song stays in the queue until it has played once, or I withdraw it or leave.
6. An artist isn't played twice running if a guest whose turn it is has something else waiting
   when the song is announced.
   Rule 2 comes first, so a vote can list two together, but the next song is always chosen afresh.
7. I'm charged for what was heard of my songs, and nothing that another guest does changes my time.
8. While I have a song waiting, no other name is heard for more than forty minutes longer than mine,
   apart from catching up with me.
9. A request acts only for its own guest, and one that's refused changes nothing.
10. Nobody is told another guest's token.
11. No address joins under more names than the limit.
12. A guest with a song in the queue is never counted as more than forty minutes behind any other.
13. Nobody's time is ever lowered.

## Other rules
- A song that's added to an empty queue starts at once, and each song ends at the length it was given.
- A guest who withdraws their song as it plays is charged for the part that was heard.
- Each guest has one vote for each song, including their own. Repeating a vote changes nothing.
- The same song may be added twice, so check the queue before retrying an `add` that got no reply.
- Names and artists match whatever their capitals, and artists whatever the spaces between words.
  Invisible characters count for nothing, but look-alike letters from two alphabets still differ.
- An artist can't contain `|`. No name, artist or title may be blank or have a control character.
- A name counts against each address that joins under it. Each IPv6 address counts by itself.
- A dropped connection isn't leaving. A guest has left after an hour with no phone connected.
- Leaving ends the token and frees the name. Whoever joins under it next has that guest's time, and
  their announced songs.
- Once 200 names have been used, a newcomer takes the place of a guest who has left and has no song
  in the queue. It's the one with the least time, and the newcomer takes on that time and their
  place in a tie.
- A connection may send 100 requests at once, and is then slowed to 20 a second.
- A connection that isn't a guest's or watching is closed after a minute of silence, and any is
  closed after a minute without reading what it's sent.
- Once three quarters of the server's connections are in use, an address that has 16 gets no more.

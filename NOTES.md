# Notes

## Open questions
- **Is a latecomer owed the time that they missed?** We say no. Otherwise someone who came two hours
  late would have the speakers to themselves. They go to the front, and then share equally.
- **May a guest jump their turn to keep an artist's songs apart?** We say no, since the spec says
  "never" of fairness and "where it can" of artists.
- **May a vote shift other guests' start times?** We let it. If it brings a longer song forward, that
  guest's later turns come later, as fairness demands. The other songs keep their order.
- **Does leaving withdraw the song announced as next?** We say no. Its guest can withdraw it first.
- **What stops one person from joining under several names?** Nothing, as the spec has no accounts or
  host. Each name gets a share, and anyone who can reach the port may join.
- **Should a party outlive the server?** The spec doesn't ask for it, so a restart begins a new one.

## Rules that must always hold
1. Nobody's song goes ahead of mine if they've had more time than I have, however many they add. The
   exception is one that was already announced as next.
2. A vote reorders only the songs of the guest who added that song.
3. The song announced as next plays next, unless its guest withdraws it.
4. Every phone lists the same songs in the same order, with the same start times.
5. My song stays in the queue until it has played once, or I withdraw it or leave.
6. An artist isn't played twice running if a guest whose turn it is has something else waiting.

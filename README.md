# Fair Party Queue

At a party, whoever adds the most songs usually takes over the speakers. This server keeps a queue that
the guests share, and orders it by how much playing time each of them has had. Guests add songs and
vote from their phones, over TCP, and every phone can show the same queue. The server plays no sound
itself: the speakers watch the queue as a phone does.

## Running a party
Build the server, and start it.

    stet build
    tmp/main --listen 127.0.0.1:7700

In another terminal, connect with any line client, such as `nc 127.0.0.1 7700`. Type the lines that are
marked `>`, without the mark. Your tokens and times will differ.

    > join ann
    ok 5f0c1e7a9b3d42868a1f6c0d2e4b7a93
    > add 600 Donna Summer | I Feel Love
    ok 1
    > add 166 ABBA | Waterloo
    ok 2
    > add 209 Queen | Don't Stop Me Now
    ok 3

Ann's first song starts at once, and lasts 600 seconds. While it plays, connect as Bob from a third
terminal.

    > join bob
    ok c81d04b6e27f4a59b3306d9e1f8a7c25
    > add 280 Blondie | Atomic
    ok 4
    > list
    song 1 4000 ann 600 0 Donna Summer | I Feel Love
    song 2 604000 ann 166 0 ABBA | Waterloo
    song 4 770000 bob 280 0 Blondie | Atomic
    song 3 1050000 ann 209 0 Queen | Don't Stop Me Now
    ok 30000

Bob has had no time yet, so his song goes ahead of Ann's third. Her second was already announced as
next, so it stays.

For a real party, listen on `0.0.0.0:7700` to let phones in. Guests need no password, and nothing is
encrypted, so keep it to the party's own network. The party is kept in memory, so a restart begins a
new one.

## Guests and their names
A guest is a name, and has one of 200 seats. Joining gives them a token, with which they can `resume`
on another connection. A dropped connection isn't leaving, but a guest has left after an hour with no
phone connected. A name is taken while its guest is here, and after they leave, for as long as a song
of theirs is in the queue.

Time is counted for the seat. Once all 200 have been used, a newcomer takes on the seat and the time of
a guest who has left. If that guest comes back, they're a newcomer too.

An address, whatever its port, may join under three different names in a whole party, counting those
that have left. A fourth gets `error too_many_names`, unless there's another reason to refuse it.
`resume` is never limited or counted. If guests share an address, set another limit, from 1 up, with
`--names-per-address N`.

## What guests type
Names, artists and titles are shown as they were typed.

- Names and artists match whatever their capitals and their invisible characters. `i`, `I`, `ı` and `İ`
  count as one letter, however the dot of `İ` is typed, so `Işık` and `IŞIK` are one name.
- Artists also match whatever the spaces between their words. The curly apostrophes U+2018 and U+2019
  count as `'`, and the accents U+0300 to U+036F count for nothing, whether they're part of a letter or
  typed after it. So `Beyoncé` and `BEYONCE` are one artist, but `José` and `Jose` are two guests.
  The exception is U+0345, the Greek iota that's written below a letter, which counts as `ι`.
- Invisible characters are kept, and count towards the size. Text with nothing else is blank, and is
  refused.
- An artist or a title may have the invisible marks of direction U+200E, U+200F and U+061C, but a name
  may not. U+202A to U+202E, U+2066 to U+2069, control characters and the separators of lines and
  paragraphs are refused everywhere.

## Hosting
Start the server with `--host-key KEY`, where KEY has 12 to 64 printable ASCII characters and no
spaces. A connection that sends `host KEY` is a host until it closes. A wrong key, or any key when
none was set, gets `error bad_token`. There may be several hosts. A host needn't join, isn't closed
for silence, and if they join has an ordinary guest's share.

- **`pause`** stops the music until **`play`**, even if the queue is empty or every host disconnects.
  No song ends meanwhile, but every request still works, and an absent guest's hour still runs.
- **`remove ID`** withdraws any song on its guest's behalf, even if they've left. Removing the playing
  song skips it.
- **`ban NAME`** takes any name that has joined this party, here or not. It acts as if the guest left,
  and then their next song and their playing song were removed, and phones get it as one update.
  `join` then gets `error banned` under that name from anywhere, and under any name from an address
  that has ever joined under it. Guests who are already here from such an address stay, and may
  `resume`. Anyone may still watch.
- **`unban NAME`** ends that, though an address stays barred while any name that it has used is banned.
  It brings back no song, vote or token. The guest may join again as anyone who has left may.

From anyone else, these get `error not_host` if they're well formed. An unknown id gets
`error no_such_song`, and a name that never joined `error no_such_guest`. Repeating `host`, `pause`,
`play`, `ban` or `unban` changes nothing.

**A ban has limits.** A new address with a new name gets past it. And it bars newcomers who share the
address, such as everyone behind one router.

Choose a key that's hard to guess, since a guesser can always connect again. Anyone who can list the
server machine's processes, or listen in on the network, can read it.

## How the queue is ordered
The first song is playing, and the second is announced as next. Those two stay put. Each later turn
goes to the guest who will have had the least playing time by then, and they play their song with
the most votes, or their oldest in a tie.

- If that would be the same artist twice running, they play their best song by another artist. If
  guests are level, the turn goes to one who has such a song, and then to the first to have arrived.
- A vote moves only the songs of the guest who added that song. If it leaves one artist's songs
  together, the server tries to part them when a song is next added, removed or corrected.
- A song whose length is corrected keeps its id, its votes and its age. The first two songs stay put,
  and the rest are ordered afresh. Giving the length that it already has changes nothing.
- A playing song that's corrected to less than has been heard ends at once, or at `play` if it's
  paused. All that was heard still counts as its guest's time.
- Nobody saves up time while they have no song waiting behind the one that's playing. When they add
  one, their time is raised to the party's level, less the whole length of the playing song if it's
  theirs. Nobody's time is ever lowered.
- The level is the time had so far by the guest whose song is next, or with no next song, by the one
  whose song is playing. A song counts once it has ended. An empty queue keeps the last level.

## Where fairness stops
- **It holds between names, and not between people.** Each name gets a share, and the server can't
  tell people apart. It only limits the names that an address may use, so one person can still have
  three shares, or more with more addresses.
- **It protects a guest only while they have a song waiting** behind the one that's playing. Someone
  who adds each song just as their last one plays has none when the next is chosen, so with short songs
  they may be heard far less than others. They aren't owed that time later.
- **It goes by the lengths that guests have given so far.** A guest can understate their playing song
  to get the next turn, or overstate it so that their time is raised less, and correct it afterwards.
  They're still charged for what's heard, and the forty minutes below still hold.
- **It trusts the hosts.** One who is also a guest can remove everyone else's songs.

## The protocol
Requests and replies are lines of UTF-8. Each request is answered in order, with `ok …` or
`error REASON`. Times are milliseconds on the server's clock, which starts at 0. A phone can set its
own by NOW. A line that's empty or only white space gets no reply, and changes nothing.

| Request | Reply | What it does |
|-|-|-|
| `join NAME` | `ok TOKEN` | Arrives, under a name of one word |
| `resume TOKEN` | `ok NAME` | Speaks for that guest on a new connection |
| `add SECONDS ARTIST \| TITLE` | `ok ID` | Adds a song |
| `withdraw ID` | `ok` | Removes one of your songs, even as it plays |
| `length ID SECONDS` | `ok` | Corrects the length of one of your songs, even as it plays |
| `vote ID`, `unvote ID` | `ok` | Casts your vote for a song, or takes it back |
| `leave` | `ok` | Removes your votes, and your songs that aren't playing or next |
| `host KEY` | `ok` | Makes this connection a host |
| `pause`, `play` | `ok` | Stops the music, or starts it again |
| `remove ID` | `ok` | Withdraws anyone's song |
| `ban NAME`, `unban NAME` | `ok` | Puts a guest out, or lets them join again |
| `watch` | an update, and `ok NOW` | Sends the queue, and from then on each change to it |
| `list` | a line for each song, and `ok NOW` | Each is `song ID START GUEST SECONDS VOTES ARTIST \| TITLE` |
| `time` | `ok NOW` | Reads the clock |

Those from `host` on work without joining. An artist can't contain `|`, but a title can. The same song
may be added twice, so check the queue before retrying an `add` that got no reply. No ID is used twice.

### Errors
A request that's refused changes nothing. The server closes the connection after the first two of these.

| REASON | What it means |
|-|-|
| `unknown_command` | The line isn't one of the requests above, or isn't UTF-8 |
| `bad_token` | No guest who is here has that token, or that isn't the host's key |
| `bad_arguments` | The request has too few or too many parts, or an ID isn't a number |
| `bad_name` | The name is blank, too long or more than one word, or has a refused character |
| `bad_artist`, `bad_title` | That text is blank or too long, or has a refused character |
| `bad_length` | SECONDS isn't a whole number from 1 to 1,200 |
| `already_joined` | This connection already speaks for a guest, so it can't join or resume |
| `banned` | The name is banned, or this address has joined under one that is |
| `name_taken` | A guest with that name is here, or has left a song in the queue |
| `party_full` | All 200 seats belong to guests who are here or have a song in the queue |
| `too_many_names` | This address has used as many names as it may |
| `not_joined` | This connection doesn't speak for a guest |
| `too_many_songs` | The guest already has 50 songs in the queue |
| `no_such_song` | No song in the queue has that ID |
| `not_yours` | Another guest added that song |
| `not_host` | This connection hasn't given the host's key |
| `no_such_guest` | Nobody has joined this party under that name |

### Updates
An update is some of these lines, and always an `end`.
Apply them in order, and redraw at the `end`. AFTER is the song that it goes behind, or 0 for the front.

    clear                   empty your copy, since the whole queue follows
    add ID AFTER GUEST SECONDS VOTES ARTIST | TITLE
    move ID AFTER
    drop ID
    votes ID VOTES
    length ID SECONDS
    end VERSION START       the first song began at START, and each other starts as the one before ends

`pause` and `play` each send an update. During a pause, every update ends `end VERSION START paused AT`,
and `list` ends `ok NOW paused AT`. AT is when the pause began, and AT less START is how much of the
first song has been heard. A song that comes to the front meanwhile has START equal to AT. `play` makes
START later by the pause's length.

Copies with the same VERSION are the same. A phone that keeps up gets every update. One that falls far
behind gets a `clear` in place of those that it missed, once they come to about 64 KB more than the
whole queue, or there are over 256. So however many it has missed, it's current, and has its reply,
after reading about twice the whole queue and 128 KB at most, besides what was already on its way. On
Linux that's under 300 KB, plus the phone's own buffer. A reply comes after the update that shows what
it did. A slow phone may get several replies together, well after its requests took effect. On an
overloaded machine, even a fast phone may get a `clear` if it sends several requests at once, just as
many guests are reordering a long queue.

### The pace, and hanging up
A connection may send 100 requests at once, and is then slowed to 20 a second. Those beyond the pace
aren't refused, but wait their turn. An empty line counts as a request, both for the pace and for the
minute of silence below.

The server closes a connection that goes a minute without reading what it's sent. It also closes one
after sending `bye REASON`.

| REASON | What it means |
|-|-|
| `idle` | A line was left unfinished for 30 seconds, or a connection that isn't a guest's, a host's or watching was silent for a minute |
| `line_too_long` | A line had more than 1,024 bytes |
| `full` | The server has no room for this connection. Once three quarters of its connections are in use, an address that has 16 gets no more |
| `shutting_down` | The server is stopping, as it does on SIGTERM |

## Limits
There's room for 200 guests with 50 songs each, of 1 to 1,200 seconds. A name may have 64 bytes, an
artist or a title 256, and a line 1,024.

- A guest who misses the reply to `join` can't have that name for an hour, unless a host bans and
  unbans it.
- A guest can hold back another's song by giving its artist for their own.
- Wrong keys aren't slowed or logged.
- Names that only look alike, or look blank, may still be accepted.
- With all 10,000 places filled, a change takes about 10 ms, or 50 ms if every song has the same artist
  and length. A ban takes two or three times that.
- Each address's names are kept for the whole party. A join copies them, which takes about 3 ms once
  30,000 addresses have joined.

## What's proved
These hold whatever guests and hosts ask for, once a request has been parsed. The proofs don't rule out
a panic. Time is a seat's, and what's heard goes by the server's clock.

**Time is shared fairly.**
- A guest is charged for just what was heard of their songs, and never for a pause. Otherwise their time
  only changes when it's raised, as they add a song with none waiting.
- Beyond the two announced songs, no song is due to start while a guest who will have had less time has
  one waiting. Each new next song is chosen by the same rule.
- For as long as I have a song waiting, no guest is heard for more than forty minutes longer than I am.
  One who began behind me, or hadn't arrived, may also catch up, by at most another forty.

**The queue keeps its word.**
- The playing song plays until its length is up, and the next song stays next, unless their guest
  withdraws them or a host takes them out. A pause skips and repeats nothing.
- A request adds, removes or corrects just the songs that it should.
- A vote moves only the songs of the guest whose song it's for, and changes nobody's time.
- The steps that are worked out for an update turn the old order into the new one.

**Nobody acts for someone else.**
- A connection speaks for a guest only after joining under a free name, or giving their token.
- A guest's request leaves every other guest's songs, time, votes and token as they were, though their
  songs may move. One that's refused changes nothing.
- A guest's requests about songs are accepted exactly when they should be.
- A guest who doesn't leave, and isn't banned, stays until an hour after their last connection dropped.
- Only a connection that has given the key can pause, play, remove, ban or unban.
- A banned name has no song or vote in the queue. Nobody can join under it, or from an address that
  has joined under it.
- No address joins under more names than the limit.
- Neither the queue nor the reply to a guest's request or a host's command gives away another guest's
  token, though `resume` shows whether a guess is right. How long a reply takes isn't covered.

It's assumed that nobody can guess a token, which is 128 random bits, and that no two tokens or
connections draw the same random number.

## What's only tested
- **Reading requests.** Tests check how lines are parsed, which text is refused, which names and artists
  match, and most of the reasons for a refusal.
- **Choosing among fair orders.** They check ranking by votes, keeping artists apart and breaking ties.
- **Seating a newcomer.** They check that a new name gets a seat if there's room, and which one.
- **Keeping phones current.** They check how lines are spelled, that an update has the fewest moves,
  that every phone gets its updates and replies in order, and how much a slow one has to read.
- **Running the server.** They check that the party is given the right time, address, key and limit on
  names, that a new connection isn't a host, that songs end and absent guests leave promptly, and that
  the pace and the time limits hold.

Random parties are checked against a plain model, reply by reply, and the whole server is run on a
simulated network and a real one.

Two more things aren't proofs. The host's key is kept private to src/main.stet and src/hosts.stet by the
compiler. And whenever a song ends, it's checked that the clock hasn't gone back past its start.

## The source
`stet prove --thorough` proves the claims, and `stet test --thorough --scripts` runs the tests. NOTES.md
has the rules that a change must keep.

- **order** puts songs in order, and **fairness** says what a fair order is.
- **lineup** has the queue and the guests' times, **guests** has who is here, and **party** joins them.
- **promises** says what a guest's request has to do, and **hosting** has what a host may do.
- **addresses** keeps the names that each address has used, and **hosts** keeps the host's key.
- **typed_text** says which names, artists and titles are accepted, and which are the same.
- **listening** proves that a whole party is fair, and **secrecy** that tokens stay secret.
- **moves** and **wire** turn a change into an update, and **feed** keeps the latest updates.
- **state** shares the party and the feed among the connections.
- **talk** handles a connection. **requests** parses its lines, and **outbox** sends its replies and news.

A module's tests are beside it. Those in src/scenes/ run the whole server on a simulated network, and
the scripts in test/ run the built one. slow/largest_party.sh runs two of those with a full queue.

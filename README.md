# Fair Party Queue

A TCP server for a music queue that a party's guests share. It orders the songs by how much playing
time each guest has had, and keeps a copy of the queue current on every phone. It plays no sound
itself: the speakers watch the queue as a phone does. The party is kept in memory, so a restart
begins a new one.

    stet build
    tmp/main --listen 127.0.0.1:7700

Listen on `0.0.0.0:7700` to let phones in. Guests need no password, and nothing is encrypted, so
keep it to the party's own network. To try it, connect with any line client, such as
`nc 127.0.0.1 7700`, and type the lines marked `>`. Your token and times will differ.

    > join ann
    ok 5f0c1e7a9b3d42868a1f6c0d2e4b7a93
    > add 166 ABBA | Waterloo
    ok 1
    > add 209 Queen | Don't Stop Me Now
    ok 2
    > list
    song 1 4000 ann 166 0 ABBA | Waterloo
    song 2 170000 ann 209 0 Queen | Don't Stop Me Now
    ok 9000

An address, whatever its port, may join under three different names in a whole party, counting those
that have left. A fourth gets `error too_many_names`, unless there's another reason to refuse it.
`resume` is never limited or counted. If guests share an address, set another limit, from 1 up, with
`--names-per-address N`.

A dropped connection isn't leaving, but a guest has left after an hour with no phone connected.
A name is taken while its guest is here, and after they leave, for as long as a song of theirs is in
the queue.

## What guests type
Names, artists and titles are shown as they were typed.

- Names and artists match whatever their capitals and their invisible characters. `i`, `I`, `ı` and `İ`
  count as one letter, however the dot of `İ` is typed, so `Işık` and `IŞIK` are one name.
- Artists also match whatever the spaces between their words. The curly apostrophes U+2018 and U+2019
  count as `'`, and the accents U+0300 to U+036F count for nothing, whether they're part of a letter or
  typed after it. So `Beyoncé` and `BEYONCE` are one artist, but `José` and `Jose` are two guests.
  The exception is U+0345, the Greek iota that's written below a letter, which counts as `ι`.
- Invisible characters are kept, and count towards the size. Text with nothing else is blank, and is
  refused.
- An artist or a title may have the invisible marks of direction U+200E, U+200F and U+061C, but a name
  may not. U+202A to U+202E, U+2066 to U+2069, control characters and the separators of lines and
  paragraphs are refused everywhere.

## Hosting
Start the server with `--host-key KEY`, where KEY has 12 to 64 printable ASCII characters and no
spaces. A connection that sends `host KEY` is a host until it closes. A wrong key, or any key when
none was set, gets `error bad_token`. There may be several hosts. A host needn't join, isn't closed
for silence, and if they join has an ordinary guest's share.

- **`pause`** stops the music until **`play`**, even if the queue is empty or every host disconnects.
  No song ends meanwhile, but every request still works, and an absent guest's hour still runs.
- **`remove ID`** withdraws any song on its guest's behalf, even if they've left. Removing the playing
  song skips it.
- **`ban NAME`** takes any name that has joined this party, here or not. It acts as if the guest left,
  and then their next song and their playing song were removed, and phones get it as one update.
  `join` then gets `error banned` under that name from anywhere, and under any name from an address
  that has ever joined under it. Guests who are already here from such an address stay, and may
  `resume`. Anyone may still watch.
- **`unban NAME`** ends that, though an address stays barred while any name that it has used is banned.
  It brings back no song, vote or token. The guest may join again as anyone who has left may.

From anyone else, these get `error not_host` if they're well formed. An unknown id gets
`error no_such_song`, and a name that never joined `error no_such_guest`. Repeating `host`, `pause`,
`play`, `ban` or `unban` changes nothing.

**A ban has limits.** A new address with a new name gets past it. And it bars newcomers who share the
address, such as everyone behind one router.

Choose a key that's hard to guess, since a guesser can always connect again. Anyone who can list the
server machine's processes, or listen in on the network, can read it.

## How the queue is ordered
The first song is playing, and the second is announced as next. Those two stay put. Each later turn
goes to the guest who will have had the least playing time by then, and they play their song with
the most votes, or their oldest in a tie.

- If that would be the same artist twice running, they play their best song by another artist. If
  guests are level, the turn goes to one who has such a song, and then to the first to have arrived.
- A vote moves only the songs of the guest who added that song. If it leaves one artist's songs
  together, the server tries to part them when a song is next added, removed or corrected.
- A song whose length is corrected keeps its id, its votes and its age. The first two songs stay put,
  and the rest are ordered afresh. Giving the length that it already has changes nothing.
- A playing song that's corrected to less than has been heard ends at once, or at `play` if it's
  paused. All that was heard still counts as its guest's time.
- Nobody saves up time while they have no song waiting behind the one that's playing. When they add
  one, their time is raised to the party's level, less the whole length of the playing song if it's
  theirs. Nobody's time is ever lowered.
- The level is the time had so far by the guest whose song is next, or with no next song, by the one
  whose song is playing. A song counts once it has ended. An empty queue keeps the last level.

## Where fairness stops
- **It holds between names, and not between people.** Each name gets a share, and the server can't
  tell people apart. It only limits the names that an address may use, so one person can still have
  three shares, or more with more addresses.
- **It protects a guest only while they have a song waiting** behind the one that's playing. Someone
  who adds each song just as their last one plays has none when the next is chosen, so with short songs
  they may be heard far less than others. They aren't owed that time later.
- **It goes by the lengths that guests have given so far.** A guest can understate their playing song
  to get the next turn, or overstate it so that their time is raised less, and correct it afterwards.
  They're still charged for what's heard, and the forty minutes below still hold.
- **It trusts the hosts.** One who is also a guest can remove everyone else's songs.

## The protocol
Requests and replies are lines of UTF-8. Each request is answered in order, with `ok …` or
`error REASON`. Times are milliseconds on the server's clock, which starts at 0. A phone can set its
own by NOW. A line that's empty or only white space gets no reply, and changes nothing.

| Request | Reply | What it does |
|-|-|-|
| `join NAME` | `ok TOKEN` | Arrives, under a name of one word |
| `resume TOKEN` | `ok NAME` | Speaks for that guest on a new connection |
| `add SECONDS ARTIST \| TITLE` | `ok ID` | Adds a song |
| `withdraw ID` | `ok` | Removes one of your songs, even as it plays |
| `length ID SECONDS` | `ok` | Corrects the length of one of your songs, even as it plays |
| `vote ID`, `unvote ID` | `ok` | Casts your vote for a song, or takes it back |
| `leave` | `ok` | Removes your votes, and your songs that aren't playing or next |
| `host KEY` | `ok` | Makes this connection a host |
| `pause`, `play` | `ok` | Stops the music, or starts it again |
| `remove ID` | `ok` | Withdraws anyone's song |
| `ban NAME`, `unban NAME` | `ok` | Puts a guest out, or lets them join again |
| `watch` | an update, and `ok NOW` | Sends the queue, and from then on each change to it |
| `list` | a line for each song, and `ok NOW` | Each is `song ID START GUEST SECONDS VOTES ARTIST \| TITLE` |
| `time` | `ok NOW` | Reads the clock |

Those from `host` on work without joining. An artist can't contain `|`, but a title can. The same song
may be added twice, so check the queue before retrying an `add` that got no reply.

### Errors
A request that's refused changes nothing. The server closes the connection after the first two of these.

| REASON | What it means |
|-|-|
| `unknown_command` | The line isn't one of the requests above, or isn't UTF-8 |
| `bad_token` | No guest who is here has that token, or that isn't the host's key |
| `bad_arguments` | The request has too few or too many parts, or an ID isn't a number |
| `bad_name` | The name is blank, too long or more than one word, or has a refused character |
| `bad_artist`, `bad_title` | That text is blank or too long, or has a refused character |
| `bad_length` | SECONDS isn't a whole number from 1 to 1,200 |
| `already_joined` | This connection already speaks for a guest, so it can't join or resume |
| `banned` | The name is banned, or this address has joined under one that is |
| `name_taken` | A guest with that name is here, or has left a song in the queue |
| `party_full` | All 200 seats belong to guests who are here or have a song in the queue |
| `too_many_names` | This address has used as many names as it may |
| `not_joined` | This connection doesn't speak for a guest |
| `too_many_songs` | The guest already has 50 songs in the queue |
| `no_such_song` | No song in the queue has that ID |
| `not_yours` | Another guest added that song |
| `not_host` | This connection hasn't given the host's key |
| `no_such_guest` | Nobody has joined this party under that name |

### Updates
An update is some of these lines, and always an `end`.
Apply them in order, and redraw at the `end`. AFTER is the song that it goes behind, or 0 for the front.

    clear                   empty your copy, since the whole queue follows
    add ID AFTER GUEST SECONDS VOTES ARTIST | TITLE
    move ID AFTER
    drop ID
    votes ID VOTES
    length ID SECONDS
    end VERSION START       the first song began at START, and each other starts as the one before ends

`pause` and `play` each send an update. During a pause, every update ends `end VERSION START paused AT`,
and `list` ends `ok NOW paused AT`. AT is when the pause began, and AT less START is how much of the
first song has been heard. A song that comes to the front meanwhile has START equal to AT. `play` makes
START later by the pause's length.

Copies with the same VERSION are the same. A phone that keeps up gets every update. One that falls far
behind gets a `clear` in place of those that it missed, once they come to about 64 KB more than the
whole queue, or there are over 256. So however many it has missed, it's current, and has its reply,
after reading about twice the whole queue and 128 KB at most, besides what was already on its way. On
Linux that's under 300 KB, plus the phone's own buffer. A reply comes after the update that shows what
it did. A slow phone may get several replies together, well after its requests took effect. On an
overloaded machine, even a fast phone may get a `clear` if it sends several requests at once, just as
many guests are reordering a long queue.

### The pace, and hanging up
A connection may send 100 requests at once, and is then slowed to 20 a second. Those beyond the pace
aren't refused, but wait their turn. An empty line counts as a request, both for the pace and for the
minute of silence below.

The server closes a connection that goes a minute without reading what it's sent. It also closes one
after sending `bye REASON`.

| REASON | What it means |
|-|-|
| `idle` | A line was left unfinished for 30 seconds, or a connection that isn't a guest's, a host's or watching was silent for a minute |
| `line_too_long` | A line had more than 1,024 bytes |
| `full` | The server has no room for this connection. Once three quarters of its connections are in use, an address that has 16 gets no more |
| `shutting_down` | The server is stopping, as it does on SIGTERM |

## Limits
There's room for 200 guests with 50 songs each, of 1 to 1,200 seconds. A name may have 64 bytes, an
artist or a title 256, and a line 1,024.

- A guest who misses the reply to `join` can't have that name for an hour, unless a host bans and
  unbans it.
- A guest can hold back another's song by giving its artist for their own.
- Wrong keys aren't slowed or logged.
- Names that only look alike, or look blank, may still be accepted.

## What's proved
The proofs are about calls that return, so they don't rule out a panic. They hold with a host too:
`remove` counts as withdrawing a song, and `ban` as leaving and then withdrawing the announced ones.

A guest here means a name, which has one of 200 seats. Time is counted for the seat. So once all 200
have been used, a newcomer takes on the time of a guest who has left. If that guest comes back, they're
a newcomer too, and the rules below don't count what they played before.

**Sharing the time**
- A guest is charged for just what was heard of their songs, even one that's cut short, or corrected
  to less than was heard. Their time changes in one other way: it may be raised when they add a song
  with none waiting, as described above.
- A guest with a song in the queue is never counted as more than forty minutes behind any other guest.
- Beyond the two announced songs, no song is due to start while a guest who will have had less time
  has one waiting. Each new next song is chosen by the same rule.
- In the queue as it stands, a guest's songs beyond the announced two never take them more than twenty
  minutes ahead of someone who is waiting. Lengthening songs once they're announced can make that forty.
- For as long as I have a song waiting, no guest is heard for more than forty minutes longer than I
  am, whatever anyone adds or corrects. A guest who began behind me, or hadn't arrived, may also catch
  up, by at most another forty. A song counts as heard when it ends, going by the server's clock and
  not by the speakers.

**The queue**
- The song that's playing plays on until its length is up or it's withdrawn. The next song stays next
  until it begins to play, unless it's withdrawn. Each start time follows from the lengths before it.
- A vote moves only the songs of the guest whose song it's for, and changes nobody's time. The same
  holds when a guest's votes go because they leave, unless songs of theirs go too.
- Adding, voting, withdrawing, leaving and the end of a song add or remove just the songs that they
  should.
- A correction gives one song the length that was asked for. It changes no other song, no vote and
  nobody's time. The first two songs keep their places, and the first doesn't start again. Giving the
  same length changes nothing.

**The phones' copies**
- No two songs have the same id, and no id is used again.
- An update's `add`, `move` and `drop` steps turn the old order into the new, and a phone can take
  each as it comes. The update has a line for each, in order. Comparing two queues gives an update
  whenever the order, a length, a count of votes, the first start time or the pause differs.
- That's as far as it goes. How the lines are spelled, the `votes`, `length` and `end` lines, the
  whole queue after `clear` or `list`, and getting each update to each phone once and in order are
  only tested.

**A guest's requests, once they've been parsed**
- A request acts for the guest that its own connection speaks for. It leaves every other guest's
  songs, time, votes, token and connections as they were, though their songs may move.
- A connection comes to speak for a guest only by joining under a free name, or by giving their token.
  A token is 128 random bits. It's assumed, and not proved, that no two match and nobody can guess one.
- No address joins under more names than the limit. Each join that's accepted counts its name against
  its address, once and for good, and nothing else counts.
- A request that's refused changes nothing. `resume`, `add`, `withdraw`, `length`, `vote`, `unvote` and
  `leave` are accepted exactly when they should be. That a new name gets a seat if there's room is only
  tested.
- Only the guest who added a song can withdraw it or change its length. While it's in the queue, nobody
  can join under their name or get their seat.
- Once their songs have gone, a guest who has left can come back under their name, from an address
  that has used it or has a name to spare, unless a ban bars it. They have the time that they had,
  plus what was heard of their announced songs. The exception is if their seat has gone to a
  newcomer, which needs all 200 to have been used.
- A guest who doesn't ask to leave, and isn't banned, stays until an hour after their last connection
  dropped.
- Neither the queue nor the reply to a guest's request or a host's command gives away anyone else's
  token, except that `resume` shows whether the one that it gave is right. How long a reply takes
  isn't covered.

**A host's commands, once they've been parsed**
- A request makes its connection a host just if it gives the key, and only a host's command is
  carried out. Nothing else begins or ends a pause or a ban.
- No song reaches its end during a pause. `pause` and `play` change nobody's time and move no song.
  No change skips or repeats a part of the first song, going by START and AT, and a new one starts at
  its beginning. A guest whose song a command cuts short is charged for what was heard, with no pause.
- `remove` takes just that song, and `ban` just that name's songs, votes and token. Other guests keep
  theirs, and their time, and a new next song is chosen fairly. `unban` gives nothing back.
- Any name that has joined can be banned, and until it's unbanned it has no song or vote in the queue.
  A join gets `error banned` exactly when the connection isn't a guest's yet, and the name is banned,
  or one that the address has joined under.

That the server never gives the key away isn't a proof. The compiler keeps it private to src/main.stet,
which reads it, and src/hosts.stet, which only says whether a given key matches.

## What's only tested
As well as what's named above: parsing, which text is refused, matching names and artists, ranking by
votes, keeping artists apart, breaking ties, which spare seat a newcomer gets, which reason any other
refusal gives, that an update has the fewest moves, the exact order after a `length`, a `remove` or a
`ban`, that a repeated command or length sends no update, that the party is given the right time,
address, key and limit on names, that each request reaches the party and its reply is sent, how much a
slow phone has to read, that a new connection isn't a host, that songs end and absent guests leave
promptly, and the pace and time limits on connections. Each connection is told apart by a random
62-bit number, which is assumed to be its own.
When a song ends, it's checked at run time that the clock hasn't gone back past its start.

Random parties are played from request lines and checked against a plain model, reply by reply, and
the whole server is run on a simulated network and a real one.

slow/largest_party.sh fills all 10,000 places. A change then takes about 10 ms, or 50 ms if every
song has the same artist and length, and a ban two or three times that. Each address's names are kept for the
whole party, and a join copies them, which takes about 3 ms once 30,000 addresses have joined. The script
also runs slow phones on a full queue, as test/slow_phone.py does with 3,000 songs.

## The source
- **order** puts songs in order, and **fairness** says what a fair order is.
- **lineup** has the queue and the guests' times, **guests** has who is here, and **party** joins them.
- **addresses** keeps the names that each address has used, and **hosts** keeps the host's key.
- **hosting** has what a host may do to the party.
- **listening** proves that a whole party is fair, and **secrecy** that tokens stay secret.
- **moves** and **wire** turn a change into an update, which **state** keeps for the phones.
- **talk** handles a connection, whose lines **requests** parses. **visible** compares what guests type.

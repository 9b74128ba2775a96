# Cattle contact tracing

A TCP server that traces which cattle shared premises, forward or backward in time. It rebuilds each animal's stays from a file of moves, and streams contacts in widening circles, each with its chain of evidence. An officer can run many traces on one connection, stop one branch or rule out a premises while the rest carries on, and list the premises where a trace's animals are now, or were at an earlier time.

    stet build
    tmp/main --listen 127.0.0.1:7070 --records examples/moves.csv --transit examples/transit.txt

Connect with any line client, such as `nc 127.0.0.1 7070`. Here `>` marks what the officer types, and `…` a chain that's left out.

    > trace t forward animal bella 2026-03-01 2026-03-31 1
    started t 2026-03-01T00:00/2026-03-31T23:59
    contact t bella circle 0 | bella 2026-03-01T00:00
    contact t daisy circle 1 | …
    contact t clover circle 1 | bella 2026-03-01T00:00 | clover 2026-03-02T10:00 at town-market 2026-03-02T10:00/2026-03-02T15:59 with bella 2026-03-02T09:00/2026-03-02T14:59
    contact t hazel circle 1 | …
    done t 4 animals 0 gaps at-limit
    > widen t 5
    widened t 5
    contact t fern circle 2 | …
    gap t ivy after brook-farm 2026-01-10T06:00 before moor-farm 2026-04-10T08:00
    done t 5 animals 1 gaps exhausted
    > places t
    places t 2 premises 5 animals at 2026-04-30T12:00
    place t vale-farm circle 0 1 present 1 dead 0 unknown
    place t moor-farm circle 1 3 present 0 dead 0 unknown
    > animals t vale-farm
    animals t vale-farm 2 animals at 2026-04-30T12:00
    animal t bella circle 0 present since 2026-03-02T15:00
    animal t hazel circle 1 dead since 2026-04-30T12:00
    > animals t town-market 2026-03-02T14:59
    animals t town-market 2 animals at 2026-03-02T14:59
    animal t bella circle 0 present since 2026-03-02T09:00
    animal t clover circle 1 present since 2026-03-02T10:00
    > stop t clover
    stopped t clover
    rerouted t fern circle 2 | …
    done t 5 animals 1 gaps exhausted
    > exclude t town-market
    excluded t town-market
    rerouted t clover circle 2 | …
    done t 5 animals 1 gaps exhausted
    > stop t daisy
    stopped t daisy
    dropped t fern
    dropped t clover
    done t 3 animals 1 gaps exhausted

## The records
The file is CSV with the columns `animal`, `time`, `from` and `to`, and its lines may be in any order. A birth has a blank `from`, and a death a blank `to`. A time is written as `2026-03-02T09:00`, with no time zone. The file is read once, at startup, and the server won't start if a line is bad or an animal's moves put it in two places at once. The last line has to end with a newline, or the file is refused as one that may have been cut short. A cut between lines can't be noticed. No cell may run over more than one line, even in the header or a column of notes, since two stray quotes would hide the moves between them. The error gives the line on which its row begins.

A name is 1 to 64 letters, digits or any of `-_./`, and needs a letter or a digit, even if it's a trace's. So a `-` that's written for a blank is refused. The file is refused if two premises, or two animals, differ only in case, and the error gives both spellings and the line on which the second first appears. **Other misspellings, and a word such as `NA` for a blank, can't be noticed,** and count as another premises or animal. Commands and the transit list match names exactly.

A move's time is the animal's first minute at `to`, and the minute before is its last at `from`. A stay runs from an arrival until the next move, if that leaves the same premises. If it leaves from somewhere else, the time between is a **gap**, and so is all the time before a first move that isn't a birth. Beside a gap, the animal is placed only for the minute in which it arrived or left.

`--transit FILE` lists the premises where cattle aren't kept, such as markets and abattoirs. An animal whose last move takes it to one is placed there only for the minute of its arrival, and has a gap from then on. A stay there lasts seven days at most: if the next move leaves from there more than 10,080 minutes after the arrival, the time between is a gap like any other. The seven days are fixed, so don't list a premises where cattle really stay longer. **At any other premises, and without the option, a last stay runs until the records end,** which is the time of their latest move. So at a market that isn't listed, an animal whose sale wasn't recorded meets all who come later, with no gap to warn of it.

A trace reports a gap whose animal may have met one that it follows, or been with its herd, where the gap began or ended. A listed premises where it began counts only for 10,080 minutes, of which the arrival's is the first, and one where it ended only for the 10,080 minutes before that move. If it began and ended at the same listed premises, that counts throughout, as any unlisted one does. A gap is always reported if it falls in the time for which its own animal is traced.

The transit list has a name on each line. It may have blank lines, repeats and CRLF, and needs no final newline. A name that no move has is ignored, with a warning on standard error. The server won't start if the list can't be read, or has a line that isn't a name.

## The protocol
Each command is a line that ends with a newline, and gets its reply in order. The lines of running traces come in between, and each has its trace's name as its second word. A span is written `FIRST/LAST`, and includes both.

| Command | Reply | What it does |
|-|-|-|
| `trace NAME forward\|backward herd\|animal SUBJECT FROM TO CIRCLES` | `started NAME SPAN` | Traces an animal, or every animal that was on a premises between FROM and TO, out to CIRCLES contacts away. FROM and TO are dates or times, with the earlier first in either direction. |
| `stop NAME ANIMAL` | `stopped NAME ANIMAL` | Follows no chain on from that animal, whether or not it has been reported yet. |
| `exclude NAME PREMISES` | `excluded NAME PREMISES` | Takes no meeting on that premises as a link, whether or not it has been reported yet. An animal that passed through is still followed elsewhere. A gap is no longer reported just for having begun or ended there. Excluding the herd that's being traced gets `refused own-herd`. |
| `widen NAME CIRCLES` | `widened NAME CIRCLES` | Carries on to a wider circle. |
| `places NAME [TIME]` | `places NAME P premises N animals at MINUTE` | Says where the trace's animals were at TIME, or else when the records end, in P lines of `place NAME PREMISES circle C X present Y dead Z unknown`. C is the least circle there. The lowest C comes first, then the most present, and then names in byte order. |
| `animals NAME PREMISES [TIME]` | `animals NAME PREMISES N animals at MINUTE` | Lists those that are counted there, in N lines of `animal NAME ANIMAL circle C present\|dead\|unknown since MOVED`. MOVED is the time of its latest move by then, or `?` if it had made none. The lowest circle comes first, and then names in byte order. |
| `close NAME` | `closed NAME` | Ends the trace, and frees its name. |
| `history ANIMAL` | `history ANIMAL N stays M gaps` | Lists them, in N `history-stay` lines and M `history-gap` lines. |
| `records` | `records N animals M premises until TIME` | Says what was loaded. |

`places` and `animals` cover each animal that has been reported and not dropped, in the circle of its latest chain. It's counted under one premises, even an excluded one, by its latest move up to and including MINUTE, and isn't counted if it was born later. It's `dead` where it died. At a premises on the transit list, it's `present` if its next move leaves from there within seven days of its arrival, and otherwise `unknown`. Anywhere else it's `present`, unless a gap follows, which makes it `unknown` after the minute of its arrival. Before a first move that isn't a birth, it's counted where that move starts, and is `unknown` until the minute before it.

A list's TIME is a minute, or a date, which means that day's last minute and is cut off where the records end. It needn't be within the trace's dates. One that can't be read gets `refused bad-dates` at once, and one that begins after the records end gets `refused after-records`.

If the trace is running, a list waits until after its `done`, and so do later commands, while other traces carry on. If it's `ended` instead, the reply is `refused unknown-trace`. No other line comes among a list's lines.

| A trace's line | What it means |
|-|-|
| `contact NAME ANIMAL circle N \| LINK \| LINK …` | The animal is N contacts from the subject. A link is `ANIMAL TIME at PREMISES STAY with OTHER STAY`, where TIME is in both stays. The first link has no `with`, and for a named animal no `at`. |
| `rerouted NAME ANIMAL circle N \| LINK …` | A stop or an exclusion cut the animal's chain, and this one replaces it. |
| `dropped NAME ANIMAL` | A stop or an exclusion cut the animal's chain, and it has no other within the circles. |
| `gap NAME ANIMAL after PREMISES TIME before PREMISES TIME` | The animal's whereabouts between those two moves are unknown. Either it's in the trace, or it may have met an animal that is. With no earlier move it says `after ? ?`, and with no later one `before ? ?`. A premises may be `(birth)` or `(death)`. |
| `done NAME N animals M gaps exhausted\|at-limit` | There's no more, until a `stop`, an `exclude` or a `widen`, whose reply is followed by another `done`. Several of those may share one. `exhausted` says that wider circles would add no animal. |
| `ended NAME out-of-room` | The connection's room ran out while this trace was growing, from a `trace`, a `widen`, a `stop` or an `exclude`. It comes in place of `done`, so the trace's lines are incomplete, and the trace is then as if closed. The other traces are unchanged. |

A command that can't be carried out gets `refused` and a word, such as `unknown-animal` or `bad-dates` (src/requests.stet lists them). A client that closes its sending side still gets the rest of its traces. Before the server closes a connection it sends `bye` and a word, unless it has to reset it.

| `bye` | Why |
|-|-|
| `closed` | The client closed its sending side, or began as a browser does, with HTTP or TLS. |
| `unfinished-line` | The client closed its sending side partway through a line. That line isn't carried out, since it may have been cut short. |
| `not-a-command` | A line wasn't a command, and no trace was open. |
| `line-too-long`, `idle` | The client passed one of the limits below. |
| `full`, `shutting-down` | The server has no room for the connection, or is stopping. |

A line may have 512 bytes, and a trace 1,000 circles. A connection may have 256 open traces. It may be silent for a minute, or for an hour while it has a trace open, and it's reset if it leaves output waiting unread for a minute. It may also be reset, with all its traces, if the whole server runs out of memory.

## Room
A connection's traces share 3.5 GiB of room, which runs out before the 4 GiB at which a connection is reset. Closing a trace gives its room back. `places` and `animals` take none, so they work when it's full.

| What a trace has | Bytes for each |
|-|-|
| An animal in a circle, and again in each wider circle that reaches it sooner | 256 |
| A stay that's followed to find a circle, until the circle has been found | 256 |
| A gap, each time that a circle finds it, until the circle has been reported | 256 |
| An animal that has been reported and not dropped | 112, and 8 times its circle |
| A gap that has been reported, a stopped animal or an excluded premises | 112 |

That holds ten traces of a herd of a million at circle 0, or three of the deep million-animal traces under Speed. Each figure is about the most that the thing can take, so traces often use half of what they count for.

## What's proved
These rules go by what the moves show. An animal is taken to have stayed where it arrived if its next move leaves from there: within seven days at a listed premises, and however much later at any other. With no next move, it's taken to have stayed until the records end, unless the premises is on the transit list. So where moves weren't recorded, a chain or a `present` can be wrong with no gap to warn of it.

**The records** (src/whereabouts.stet says what moves show)
- Each row that's read adds one move to its animal's, and changes no other. No two animals, or two premises, are taken for one, and none differ only in case. Each has a letter or a digit in its name.
- The loaded stays cover exactly the minutes that those moves show, in whatever order they're listed, and no animal is in two places at once. Every break in the moves is a gap, and nothing else is.
- No stay at a premises on the transit list is longer than seven days. An animal is placed there only if its next move leaves from there within that time, or else for the minute of its arrival, with a gap from then on.
- A file whose last line has no newline is never loaded.
- Moves that have been read are refused only if there are none, or two contradict each other.

**Chains** (src/chains.stet says what a chain is, and which gaps bear on a trace)
- Every chain that a trace gives out is real. It starts at the subject, the file's moves put both animals of each link on the same premises at the link's time, and those times stay within the dates and never turn round. It doesn't go on from any animal that has been stopped, and has no meeting on a premises that has been excluded.
- Every meeting that the moves show counts as a link, if it's within the dates and in order of time, unless a stop or an exclusion rules it out.

**What the officer holds,** which is each animal's latest `contact` or `rerouted`, unless a `dropped` came since
- When a trace is done, the officer holds just the animals that a chain reaches within its circles while avoiding all the stops and exclusions. Each held chain is a shortest such chain.
- An animal is dropped only if there's no such chain, and is never a new `contact` while it's held.
- The same stops and exclusions leave the same animals in the same circles, whenever and in whatever order they're made.
- When a trace is done, it has reported every gap that bears on it, as "The records" and NOTES.md put that. That includes every gap of a held animal, in the time for which it's traced. No gap is reported twice, or unless it bears on the trace at the time.
- `done` counts the animals that are held and the gaps that were reported. If it says `exhausted`, no chain of any length reaches another animal.
- A trace works in turns. Each brings it nearer to its `done`, unless it runs out of room.

**Lists by premises** (src/census.stet)
- A list is only made from a trace that's done, and it changes and ends no trace.
- For any minute, `places` counts each held animal under exactly one premises, unless it was born later, and counts no other. Each premises that it lists has an animal, the right three totals and the least of their circles. `animals` lists just the animals that are counted there, once each.
- An animal is counted where, and as what, "The protocol" says. It's `present` only where its moves show it to be in that minute. When the records end, it's `present` wherever they show it to be, unless that's on the transit list.

**A connection's traces**
- A command changes no trace but the one that it names, and a turn changes only the trace whose lines it gives out. A stop or an exclusion that's confirmed has been made, and no command or turn undoes it while its trace is open.
- While its connection lasts, a trace goes only by its `close`, or with an `ended` line. A turn that ends a trace gives out that line alone, so no `done`, and leaves the other traces and their stops and exclusions as they were.
- Nothing is stopped or excluded except by a command that names it, and no command but `widen` changes how many circles a trace may have.

The proofs don't rule out a panic. They begin once the files and a command have been read from text, and end before the answer is put into words.

## What's only tested
- Reading times, rows, the transit list and commands from text, handing the loaded records to each connection, and the wording of the lines. Random histories and sessions are checked line by line against a plain model (src/model.tests).
- That no move is hidden in another's row.
- That a good `trace`, `widen`, `close` or request for a list isn't refused.
- That only a chain which a stop or an exclusion has cut is `rerouted`, and that `at-limit` comes only when the widest circle added something.
- The order of a list, the totals in its first line, that it's the list which was asked for, and that later commands wait for it.
- That a list's minute is the one which was asked for, is never after the records end, and is their end if no time is given.
- That traces get their turns in rotation, and that officers on different connections don't affect each other.
- That room runs out before memory does, that only a growing trace is ended, that one which fits isn't, and that a list can be made when the room is full. Each way of growing is tried in a small room (src/session.tests), and traces of a million animals in the real one (test/room.py).
- That circles which keep coming back to a premises don't add to a trace's memory, unless they reach its animals sooner.
- Behavior on a connection: the order of its lines, its limits and its `bye` (src/scenes), and on real sockets a stop or an exclusion in midstream, slow readers, a closed sending side, many officers and shutdown (test/load.py).

No test reaches `bye full`, a shutdown partway through a list, or the resets for the server's memory and for unread output.

## Speed
With a million animals and four million moves, the server starts in 3 s and holds 770 MB. A trace that reaches them all takes about 15 s and another 500 MB. A connection's commands wait while one circle is being found, which there takes up to 4 s, and a stop finds the circles beyond its animal again. So send many stops together: 30 take about 9 s that way, and a minute if each waits for the reply to the last. An exclusion costs the same, from the first circle that comes to its premises.

In that trace `places` takes under a second, and `animals` about a millisecond for a farm of 200, with or without a time. The longest list that the room allows, of about nine million lines, takes a minute.

A trace holds an animal again for each wider circle that reaches it sooner. Records in which 100 circles each reach a herd of 50,000 sooner take 500 MB.

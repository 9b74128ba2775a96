# Cattle contact tracing

When a herd comes under investigation, a tracing office has to find the animals that it mixed with. This server finds them in a file of cattle moves. An officer connects over TCP, names a herd or an animal, and is sent its contacts, and then the contacts of those, each with the evidence. A trace runs forward in time to find where a disease may have gone, or backward to find where it may have come from.

## Run a trace
Build the server, and start it on the example's six animals.

    stet build
    tmp/main --listen 127.0.0.1:7070 --records examples/moves.csv --transit examples/transit.txt

In another terminal, connect with any line client, such as `nc 127.0.0.1 7070`. Below, type what comes after each `>`, and wait for the answer. Until you've started a trace, the server hangs up after a minute's silence.

A trace spreads in **circles**. Circle 0 is the animal or the herd under investigation, circle 1 has the animals that met it, circle 2 has those that went on to meet one of them, and so on. Two animals have met if they were on the same premises in the same minute. This trace, which we name `t`, goes forward from bella through March, as far as circle 1.

    > trace t forward animal bella 2026-03-01 2026-03-31 1
    started t 2026-03-01T00:00/2026-03-31T23:59
    contact t bella circle 0 | bella 2026-03-01T00:00
    contact t daisy circle 1 | bella 2026-03-01T00:00 | daisy 2026-03-01T00:00 at hill-farm 2026-01-06T06:00/2026-03-20T10:59 with bella 2026-01-05T06:00/2026-03-02T08:59
    contact t clover circle 1 | bella 2026-03-01T00:00 | clover 2026-03-02T10:00 at town-market 2026-03-02T10:00/2026-03-02T15:59 with bella 2026-03-02T09:00/2026-03-02T14:59
    contact t hazel circle 1 | bella 2026-03-01T00:00 | hazel 2026-03-02T15:00 at vale-farm 2026-01-09T06:00/2026-04-30T11:59 with bella 2026-03-02T15:00/2026-04-30T12:00
    done t 4 animals 0 gaps at-limit

Each contact comes with its **chain** of evidence, in which a `|` begins each **link**. Clover's chain has two links. The first says that the trace starts with bella, as 1 March begins. The second is their meeting:

| Part of the link | What it says |
|-|-|
| `clover 2026-03-02T10:00` | The trace reaches clover at 10:00 on 2 March. |
| `at town-market 2026-03-02T10:00/2026-03-02T15:59` | She was at town-market from 10:00 to 15:59. That is one **stay**, and it includes both of those minutes. |
| `with bella 2026-03-02T09:00/2026-03-02T14:59` | Bella was there from 09:00 to 14:59, so the two stays overlap. |

The `done` line ends with `at-limit`, which means that a wider circle may have more animals. So widen the trace.

    > widen t 5
    widened t 5
    contact t fern circle 2 | bella 2026-03-01T00:00 | clover 2026-03-02T10:00 at town-market 2026-03-02T10:00/2026-03-02T15:59 with bella 2026-03-02T09:00/2026-03-02T14:59 | fern 2026-03-02T16:00 at moor-farm 2026-01-08T06:00/2026-04-30T12:00 with clover 2026-03-02T16:00/2026-04-30T12:00
    gap t ivy after brook-farm 2026-01-10T06:00 before moor-farm 2026-04-10T08:00
    done t 5 animals 1 gaps exhausted

Fern met clover after clover had met bella, and `exhausted` says that there's nobody more to find. Ivy isn't a contact, but she has a **gap**: her moves don't say when she went from brook-farm to moor-farm, so she may have been there with clover. The server reports that, and never guesses.

You now **hold** five animals, which means that the trace has reported them and hasn't dropped them since. Ask where they are when the records end, or where they were at an earlier time.

    > places t
    places t 2 premises 5 animals at 2026-04-30T12:00
    place t vale-farm circle 0 1 present 1 dead 0 unknown
    place t moor-farm circle 1 3 present 0 dead 0 unknown
    > animals t vale-farm
    animals t vale-farm 2 animals at 2026-04-30T12:00
    animal t bella circle 0 present since 2026-03-02T15:00
    animal t hazel circle 1 dead since 2026-04-30T12:00
    > animals t town-market 2026-03-02T14:59
    animals t town-market 2 animals at 2026-03-02T14:59
    animal t bella circle 0 present since 2026-03-02T09:00
    animal t clover circle 1 present since 2026-03-02T10:00

The trace **follows** each animal from the time that it reaches it, to find whom it met next. If clover tests clear, **stop** her branch. She remains a contact, but she's no longer followed, so no chain goes on from her. Fern isn't lost, since she also met daisy.

    > stop t clover
    stopped t clover
    rerouted t fern circle 2 | bella 2026-03-01T00:00 | daisy 2026-03-01T00:00 at hill-farm 2026-01-06T06:00/2026-03-20T10:59 with bella 2026-01-05T06:00/2026-03-02T08:59 | fern 2026-03-20T11:00 at moor-farm 2026-01-08T06:00/2026-04-30T12:00 with daisy 2026-03-20T11:00/2026-04-30T12:00
    done t 5 animals 1 gaps exhausted

You can also **exclude** a premises, so that no meeting there counts. An animal is dropped only when it has no chain left within the trace's circles.

    > exclude t town-market
    excluded t town-market
    rerouted t clover circle 2 | bella 2026-03-01T00:00 | daisy 2026-03-01T00:00 at hill-farm 2026-01-06T06:00/2026-03-20T10:59 with bella 2026-01-05T06:00/2026-03-02T08:59 | clover 2026-03-20T11:00 at moor-farm 2026-03-02T16:00/2026-04-30T12:00 with daisy 2026-03-20T11:00/2026-04-30T12:00
    done t 5 animals 1 gaps exhausted
    > stop t daisy
    stopped t daisy
    dropped t fern
    dropped t clover
    done t 3 animals 1 gaps exhausted

## The records
### Moves
`--records FILE` gives the moves. The file is CSV in UTF-8, with the columns `animal`, `time`, `from` and `to`, and its lines may be in any order. A birth has a blank `from`, and a death has a blank `to`. A time goes to the minute, and is written as `2026-03-02T09:00`, with no time zone. A name is 1 to 64 letters, digits or any of `-_./`, and needs a letter or a digit, so a `-` can't stand for a blank. Commands and the transit list match names exactly.

A move's time is the animal's first minute at `to`, and the minute before is its last at `from`. So a move takes no time, and an animal that leaves in the minute that another arrives hasn't met it. A stay runs from an arrival until the next move, if that leaves the same premises. An animal's last stay runs until the records end, which is the time of their latest move. The transit list, below, limits both kinds of stay.

The file is read once, at startup. The server won't start if:
- A line is bad, there are no moves, or an animal's moves put it in two places at once.
- The last line doesn't end with a newline, since the file may have been cut short.
- A cell runs over more than one line, even in the header or a column of notes, since two stray quotes would hide the moves between them. The error gives the line on which the row begins.
- Two premises, or two animals, differ only in case. The error gives both spellings, and the line on which the second first appears.

### The transit list
`--transit FILE` is optional. It names the premises where cattle aren't kept, such as markets and abattoirs, which this page calls **listed** premises. An animal is taken to have stayed at one only if its next move leaves from there within seven days, or 10,080 minutes. The seven days are fixed, so don't list a premises where cattle really stay longer.

The list has a name on each line. It may have blank lines, repeats and CRLF, and needs no final newline. A name that no move has is ignored, with a warning on standard error. The server won't start if the list can't be read, or has a line that isn't a name.

### What the server can't notice
These mistakes make traces and lists wrong, with no warning.
- **A misspelling, or a word such as `NA` for a blank,** counts as another premises or animal, unless it differs only in case.
- **At a market that isn't listed,** an animal whose sale wasn't recorded stays until the records end. It's `present` there and meets all who come later, with no gap to warn of it.
- **An empty transit list** is accepted, and leaves every market unlisted. No command says what's listed.
- **A file that's cut between lines** is loaded with the moves that are left.
- **A move with a mistyped year** can put off the end of the records, and every last stay with it.
- **Dates before the records begin** aren't refused. A herd's trace or a list then says `0 animals`, which looks like an all-clear, so check the year.

## Gaps
A gap is a time for which the moves don't say where an animal was. An animal has one:
- before its first move, unless that's a birth
- between two moves, if the second doesn't leave from where the first arrived. That includes a move after a death, and a second birth
- between arriving at a listed premises and leaving it, if that's more than seven days
- from its last move on, if that took it to a listed premises.

Beside a gap, the animal is placed only for the minute of its arrival and the minute before it left. It meets nobody in between, and a trace follows it again afterward.

A trace reports a gap if, in some minute of the gap that's within the trace's dates, one of these is true:
- The trace has reached the gap's own animal by then.
- The gap began or ended on the premises of the herd that's being traced.
- The gap began or ended on a premises where a followed animal is in that minute. An animal isn't followed if it's stopped, while it's on an excluded premises, or from the widest circle.

For the last two, a listed premises counts for only seven days. Where the gap began, those are the 10,080 minutes of which the arrival's is the first. Where it ended, they're the 10,080 minutes before that move. But if the gap began and ended at the same listed premises, that counts throughout, as any unlisted one does.

A gap is reported once in each trace, and no stop or exclusion takes it back.

## The protocol
One connection can run many traces at once. Each command is a line that ends with a newline, and gets its reply in order. The lines of running traces come in between, and each has its trace's name as its second word. A span is written `FIRST/LAST`, and includes both.

| Command | Reply | What it does |
|-|-|-|
| `trace NAME forward\|backward herd\|animal SUBJECT FROM TO CIRCLES` | `started NAME SPAN` | Traces an animal, or every animal that was on a premises between FROM and TO, out to CIRCLES contacts away. FROM and TO are dates or times, with the earlier first in either direction. |
| `stop NAME ANIMAL` | `stopped NAME ANIMAL` | Follows no chain on from that animal, however it was reached, and whether or not it has been reported yet. |
| `exclude NAME PREMISES` | `excluded NAME PREMISES` | Takes no meeting on that premises as a link, whether or not it has been reported yet. An animal that passed through is still followed elsewhere. |
| `widen NAME CIRCLES` | `widened NAME CIRCLES` | Carries on to a wider circle. |
| `places NAME [TIME]` | `places NAME P premises N animals at MINUTE` | Says where the trace's animals were at TIME, or else when the records end, in P lines of `place NAME PREMISES circle C X present Y dead Z unknown`. C is the least circle there. The lowest C comes first, then the most present, and then names in byte order. |
| `animals NAME PREMISES [TIME]` | `animals NAME PREMISES N animals at MINUTE` | Lists those that are counted there, in N lines of `animal NAME ANIMAL circle C present\|dead\|unknown since MOVED`. MOVED is the time of its latest move by then, or `?` if it had made none. The lowest circle comes first, and then names in byte order. |
| `close NAME` | `closed NAME` | Ends the trace, and frees its name. |
| `history ANIMAL` | `history ANIMAL N stays M gaps` | Lists them, in N `history-stay` lines and M `history-gap` lines. |
| `records` | `records N animals M premises until TIME` | Says what was loaded. |

### A trace's lines
| Line | What it means |
|-|-|
| `contact NAME ANIMAL circle N \| LINK \| LINK …` | The animal is N contacts from the subject. A link is `ANIMAL TIME at PREMISES STAY with OTHER STAY`, where TIME is in both stays. The first link has no `with`, and for a named animal no `at`. |
| `rerouted NAME ANIMAL circle N \| LINK …` | A stop or an exclusion cut the animal's chain, and this one replaces it. |
| `dropped NAME ANIMAL` | A stop or an exclusion cut the animal's chain, and it has no other within the circles. |
| `gap NAME ANIMAL after PREMISES TIME before PREMISES TIME` | The animal's whereabouts between those two moves are unknown. With no earlier move it says `after ? ?`, and with no later one `before ? ?`. A premises may be `(birth)` or `(death)`. |
| `done NAME N animals M gaps exhausted\|at-limit` | There's no more, until a `stop`, an `exclude` or a `widen`, whose reply is followed by another `done`. Several of those may share one. `exhausted` says that wider circles would add no animal. |
| `ended NAME out-of-room` | The connection's room ran out while this trace was growing, from a `trace`, a `widen`, a `stop` or an `exclude`. It comes in place of `done`, so the trace's lines are incomplete, and the trace is then as if closed. The other traces are unchanged. |

### Lists
`places` and `animals` count each animal that you hold, in the circle of its latest chain, unless it was born after MINUTE. It's counted under one premises, even an excluded one, by its latest move up to and including MINUTE.
- It's `dead` where it died.
- At a listed premises, it's `present` if its next move leaves from there within seven days of its arrival. Otherwise it's `unknown`, even in the minute of its arrival.
- Anywhere else it's `present`, unless a gap follows, which makes it `unknown` after the minute of its arrival.
- Before a first move that isn't a birth, it's counted where that move starts, and is `unknown` until the minute before it.

A list's TIME is a minute, or a date, which means that day's last minute and is cut off where the records end. It needn't be within the trace's dates.

If the trace is running, a list waits until after its `done`, and so do later commands, while other traces carry on. If it's `ended` instead, the reply is `refused unknown-trace`. No other line comes among a list's lines.

### Refusals
A command that can't be carried out changes nothing, and gets `refused` and a word.

| `refused` | Why |
|-|-|
| `not-a-command` | The line doesn't begin with a command. With no trace open, it closes the connection instead. |
| `bad-arguments` | The command has too many words or too few, or another word in place of `forward`, `backward`, `herd` or `animal`. |
| `bad-name` | The new trace's name breaks the rule for names under "Moves". |
| `bad-dates` | A date or a time can't be read, or FROM is later than TO. |
| `bad-circles` | CIRCLES isn't a number from 0 to 1,000, or a `widen` would narrow the trace. |
| `after-records` | FROM, or a list's TIME, begins after the records end. |
| `unknown-animal`, `unknown-premises` | No move has an animal, or a premises, with exactly that name. |
| `unknown-trace` | No trace with that name is open on this connection. |
| `own-herd` | A trace of a herd can't exclude that herd's premises. |
| `name-in-use` | A trace with that name is already open on this connection. |
| `too-many-traces` | The connection already has 256 open traces. A trace that's done is still open until it's closed. |

### Connections
A client that closes its sending side still gets the rest of its traces. Before the server closes a connection it sends `bye` and a word, unless it has to reset it.

| `bye` | Why |
|-|-|
| `closed` | The client closed its sending side, or began as a browser does, with HTTP or TLS. |
| `unfinished-line` | The client closed its sending side partway through a line. That line isn't carried out, since it may have been cut short. |
| `not-a-command` | A line wasn't a command, and no trace was open. |
| `line-too-long`, `idle` | The client passed one of the limits below. |
| `full`, `shutting-down` | The server has no room for the connection, or is stopping. |

A line may have 512 bytes, and a trace 1,000 circles. A connection may have 256 open traces. It may be silent for a minute, or for an hour while it has a trace open, and it's reset if it leaves output waiting unread for a minute. That loses all its traces, and a pager can cause it, as can a script that sends many commands before it reads. A connection may also be reset if the whole server runs out of memory.

## Room
A connection's traces share 3.5 GiB of room, which runs out before the 4 GiB at which a connection is reset. Closing a trace gives its room back. `places` and `animals` take none, so they work when it's full.

| What a trace has | Bytes for each |
|-|-|
| An animal in a circle, and again in each wider circle that reaches it sooner | 256 |
| A stay that's followed to find a circle, until the circle has been found | 256 |
| A gap, each time that a circle finds it, until the circle has been reported | 256 |
| An animal that has been reported and not dropped | 112, and 8 times its circle |
| A gap that has been reported, a stopped animal or an excluded premises | 112 |

That holds ten traces of a herd of a million at circle 0, or three of the deep million-animal traces under Speed. Each figure is about the most that the thing can take, so traces often use half of what they count for.

## What's proved
`stet prove` shows that the rules below hold for every input, and not just for those that were tried.

They go by what the moves show. An animal is taken to have stayed where it arrived if its next move leaves from there: within seven days at a listed premises, and however much later at any other. With no next move, it's taken to have stayed until the records end, unless the premises is on the transit list. So where moves weren't recorded, a chain or a `present` can be wrong with no gap to warn of it.

**The records** (src/whereabouts.stet says what moves show)
- Each row that's read adds one move to its animal's, and changes no other. No two animals, or two premises, are taken for one, and none differ only in case. Each has a letter or a digit in its name.
- The loaded stays cover exactly the minutes that those moves show, in whatever order they're listed, and no animal is in two places at once. Every break in the moves is a gap, and nothing else is.
- No stay at a premises on the transit list is longer than seven days. An animal is placed there only if its next move leaves from there within that time, or else for the minute of its arrival, with a gap from then on.
- A file whose last line has no newline is never loaded.
- Moves that have been read are refused only if there are none, or two contradict each other.

**Chains** (src/chains.stet says what a chain is, and which gaps bear on a trace)
- Every chain that a trace gives out is real. It starts at the subject, the file's moves put both animals of each link on the same premises at the link's time, and those times stay within the dates and never turn round. It doesn't go on from any animal that has been stopped, and has no meeting on a premises that has been excluded.
- Every meeting that the moves show counts as a link, if it's within the dates and in order of time, unless a stop or an exclusion rules it out.

**What the officer holds,** which is each animal's latest `contact` or `rerouted`, unless a `dropped` came since
- When a trace is done, the officer holds just the animals that a chain reaches within its circles while avoiding all the stops and exclusions. Each held chain is a shortest such chain.
- An animal is dropped only if there's no such chain, and is never a new `contact` while it's held.
- The same stops and exclusions leave the same animals in the same circles, whenever and in whatever order they're made.
- When a trace is done, it has reported every gap that bears on it, as "Gaps" puts that. That includes every gap of a held animal, in the time for which it's traced. No gap is reported twice, or unless it bears on the trace at the time.
- `done` counts the animals that are held and the gaps that were reported. If it says `exhausted`, no chain of any length reaches another animal.
- A trace works in turns. Each brings it nearer to its `done`, unless it runs out of room.

**Lists by premises** (src/sightings.stet and src/census.stet)
- A list is only made from a trace that's done, and it changes and ends no trace.
- For any minute, `places` counts each held animal under exactly one premises, unless it was born later, and counts no other. Each premises that it lists has an animal, the right three totals and the least of their circles. `animals` lists just the animals that are counted there, once each.
- An animal is counted where, and as what, "Lists" says. It's `present` only where its moves show it to be in that minute. When the records end, it's `present` wherever they show it to be, unless that's on the transit list.

**A connection's traces**
- A command changes no trace but the one that it names, and a turn changes only the trace whose lines it gives out. A stop or an exclusion that's confirmed has been made, and no command or turn undoes it while its trace is open.
- While its connection lasts, a trace goes only by its `close`, or with an `ended` line. A turn that ends a trace gives out that line alone, so no `done`, and leaves the other traces and their stops and exclusions as they were.
- Nothing is stopped or excluded except by a command that names it, and no command but `widen` changes how many circles a trace may have.

The proofs don't rule out a panic. They begin once the files and a command have been read from text, and end before the answer is put into words.

## What's only tested
`stet test --scripts` tries the rest on examples and on random inputs. Random histories and sessions are checked line by line (src/officer.tests) against a plain model (src/model.tests). The whole server is run on a simulated network (src/main.tests and src/scenes), and on real sockets (test/load.py and test/room.py). Only tests show that:
- Times, rows, the transit list and commands are read correctly from text, each connection is handed the loaded records, and the lines are worded as this page says. The example above is one of the tests.
- No move is hidden in another's row.
- A good `trace`, `widen`, `close` or request for a list isn't refused.
- Only a chain which a stop or an exclusion has cut is `rerouted`, and `at-limit` comes only when the widest circle added something.
- A list is the one that was asked for, it's in order, and later commands wait for it. The totals in its first line and the times after `since` are right.
- A list's minute is the one that was asked for, is never after the records end, and is their end if no time is given.
- Traces get their turns in rotation, and officers on different connections don't affect each other.
- Room runs out before memory does, only a growing trace is ended, one that fits isn't, and a list can be made when the room is full. Each way of growing is tried in a small room (src/session.tests), and traces of a million animals are tried in the real one.
- Circles that keep coming back to a premises don't add to a trace's memory, unless they reach its animals sooner.
- A connection keeps its lines in order, keeps to its limits and says `bye`. On real sockets, the tests try a stop and an exclusion in midstream, slow readers, a closed sending side, many officers and a shutdown.

No test reaches `bye full`, a shutdown partway through a list, or the resets for the server's memory and for unread output.

## Speed
With a million animals and four million moves, the server starts in 3 s and holds 770 MB. A trace that reaches them all takes about 15 s and another 500 MB. A connection's commands wait while one circle is being found, which there takes up to 4 s, and a stop finds the circles beyond its animal again. So send many stops together: 30 take about 9 s that way, and a minute if each waits for the reply to the last. An exclusion costs the same, from the first circle that comes to its premises.

In that trace `places` takes under a second, and `animals` about a millisecond for a farm of 200, with or without a time. The longest list that the room allows, of about nine million lines, takes a minute.

A trace holds an animal again for each wider circle that reaches it sooner. Records in which 100 circles each reach a herd of 50,000 sooner take 500 MB.

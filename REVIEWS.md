# Reviews
The owner has decided cases 1 to 13. Cases 1, 2, 3, 7 and 9 are fixed, and README.md has their rules. The other eight stay as the program has them, and so do the two questions about lists that NOTES.md had open.

## 2027-01-08, at 2ace25d
**No bug found.** All of this was tried on the built server:
- About 115,000 random traces on 9,500 small files, against a separate minute-by-minute model. They had ties, gaps, deaths, second births and transit lists, in both directions, with stops, exclusions and widening. Chains, gaps, `done` lines and 3.5 million lists, with and without a time, all agreed.
- 28 odd files of moves, such as those with short and long rows, stray quotes, a repeated header, a BOM, and the years 1 and 9999. Also a link, and odd, unfinished and overlong commands.
- A million animals: a trace of them all, 20,000 stops together and 2,000 exclusions together each took under 13 s. Chains of 1,000 circles with 64-letter names took 3 s. Of 256 traces of the whole million on one connection, 4 were `done` and the rest `ended`, with no reset.
- Eight large traces at once with newcomers, readers who were slow for 140 s, a long pause within a line, and a shutdown during a list of a million, which arrived whole.

`bye full`, the hour's idle limit and the server running out of memory weren't tried.

### For the owner to decide
These follow the rules as written, but could hurt an officer. The worst is first. Each starts from examples/moves.csv and examples/transit.txt, and `t` is `trace t forward animal bella 2026-03-01 2026-04-30 5`.

1. **An animal can still stand at a listed market for months, with no gap.** Add `rose,2026-01-11T06:00,,glen-farm`, `rose,2026-02-02T09:00,glen-farm,town-market` and `rose,2026-04-20T15:00,town-market,glen-farm`, as when a dealer records neither buying her nor bringing her back. `t` says that she met bella there on 2 March, and `animals t town-market 2026-03-15` has her `present`. Should a stay at a listed premises have a longest length?
2. **Two ditto marks in a column of notes lose a move without a word.** Add a column `note`, blank except for a lone `"` on lines 11 and 12. By CSV's rules that's one note of two lines, so daisy's move on line 12 isn't read. She's `present` at hill-farm on 30 April, with no gap, though she left on 20 March. Should a cell of several lines get a warning?
3. **A `-` that's written for a blank is taken as a premises.** With `-` in each blank `from` and `to`, the file loads, and `animals t -` has the dead hazel `present` there. Animals can meet there too. Should a name need a letter or a digit?
4. **An animal that later moves show to be alive is listed as `dead`.** Add `daisy,2026-03-25T00:00,moor-farm,` and `daisy,2026-04-20T00:00,moor-farm,vale-farm`. `t` reports the gap, but `animals t moor-farm 2026-04-01` says `dead`, where any other gap gives `unknown`.
5. **A list leaves an animal off the premises where its gap ends.** `animals t moor-farm 2026-04-10T07:59` doesn't have ivy, though she leaves from there a minute later. She's `unknown` under brook-farm. This belongs with the open questions in NOTES.md.
6. **An arrival and a death in the same minute stop the server from starting.** Add `daisy,2026-03-25T00:00,moor-farm,ab` and `daisy,2026-03-25T00:00,ab,`, as an abattoir that records only the day might. They join up, but are refused as a contradiction.

Three limits that the owner has accepted reach the lists too, with no warning. An animal that was left at an unlisted market is `present` there for months. One move mistyped as 2062 makes animals `present` in 2030. A file that's cut between lines gives lists from the moves that are left.

## 2027-01-08, at a89c712
**No bug found.** This review looked where the one above didn't, again on the built server:
- **Limits.** With 200 file descriptors, 125 officers kept their traces and 135 more got `bye full`. `bye idle` came after a minute, or after a real hour with a trace open, and a command at 59 minutes kept the trace. A reader who paused for 55 s reached `done`, and one who paused for 80 s was reset.
- **The server's memory.** With `STET_MEMORY` at 1.2 to 4 GB and up to 12 large traces at once, only their connections were reset. Officers with small traces kept them, and newcomers were served.
- **A connection's room,** filled with gaps, with 14 million premises, and with chains of 65 to 769 circles. Each got `ended`, and none a reset, though long chains took the process to 4.4 GiB. Growing 80 traces to a million and cutting them back didn't use up memory.
- **Callers.** Some vanished in midstream, queued 500,000 commands behind a list, or sent the server's replies back to it. 4,354 stops, each sent as its animal was reported, left the same 433,512 animals in the same circles as stops that were sent first. Restarts while busy gave the same answers.
- **Files.** A slow pipe, a file replaced while in use, every move twice, one file inside another's note, lone CRs, UTF-16, and damaged transit lists.

### For the owner to decide
These too follow the rules as written, and the worst is first. The files and `t` are as above.

7. **A premises that's spelled two ways loses contacts without a word.** Write `Town-Market` in clover's two moves. `trace t forward animal bella 2026-03-01 2026-03-15 5` ends `3 animals 0 gaps exhausted`, without clover or fern. Should names that differ only in case get a warning?
8. **Dates before the records begin look like an all-clear.** With the year mistyped, `trace t backward herd hill-farm 2025-03-01 2025-03-31 5` ends `0 animals 0 gaps exhausted`. Dates after the records are refused. Should these be?
9. **A gap at a listed premises never ends, so old ones bury those that matter.** Add `rose,2019-01-11T06:00,,glen-farm` and `rose,2019-02-02T09:00,glen-farm,town-market`, and `t` reports her gap seven years later. I made up five years of a million animals, with half the deaths at abattoirs and 2% of sales unrecorded. One circle for one month gave 1,868 animals and 296,048 gaps, two thirds of them over a year old. Deep traces slow down too: 1,000 circles through a market with a million gaps took 82 s. Should such a gap lapse, or be counted and not listed?
10. **An empty transit list is accepted without a warning.** Add rose's first two moves from case 1, and cut the list to 0 bytes. `t` has her as a contact with no gap, and she's `present` at the market on 30 April. `records` doesn't say what's listed, so an officer can't tell. Should it?
11. **A chain goes on through a death, to a calf with the same name.** Add `daisy,2026-03-25T00:00,moor-farm,`, `daisy,2026-04-20T00:00,,glen-farm` and `rose,2026-01-11T06:00,,glen-farm`. `t` reports the gap, but puts rose in circle 2 by way of both daisies. Should a second birth be another animal?
12. **A stop can end a finished trace that it wouldn't make larger.** With a million animals born on one farm, trace the herd to circle 1, and then nine more times to circle 0. One `stop` in the first gets `ended`, since there's no room to find its circle again. Should the stop be refused and the trace kept?
13. **A pager or a simple script can lose all of a connection's traces.** Reading one page of a large trace for 80 s does it, and so does sending a million `history` commands before reading any reply. Should an officer with a trace open have an hour here too?

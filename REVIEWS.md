# Reviews

## 2027-01-08, at 2ace25d
**No bug found.** All of this was tried on the built server:
- About 115,000 random traces on 9,500 small files, against a separate minute-by-minute model. They had ties, gaps, deaths, second births and transit lists, in both directions, with stops, exclusions and widening. Chains, gaps, `done` lines and 3.5 million lists, with and without a time, all agreed.
- 28 odd files of moves, such as those with short and long rows, stray quotes, a repeated header, a BOM, and the years 1 and 9999. Also a link, and odd, unfinished and overlong commands.
- A million animals: a trace of them all, 20,000 stops together and 2,000 exclusions together each took under 13 s. Chains of 1,000 circles with 64-letter names took 3 s. Of 256 traces of the whole million on one connection, 4 were `done` and the rest `ended`, with no reset.
- Eight large traces at once with newcomers, readers who were slow for 140 s, a long pause within a line, and a shutdown during a list of a million, which arrived whole.

`bye full`, the hour's idle limit and the server running out of memory weren't tried.

### For the owner to decide
These follow the rules as written, but could hurt an officer. The worst is first. Each starts from examples/moves.csv and examples/transit.txt, and `t` is `trace t forward animal bella 2026-03-01 2026-04-30 5`.

1. **An animal can still stand at a listed market for months, with no gap.** Add `rose,2026-01-11T06:00,,glen-farm`, `rose,2026-02-02T09:00,glen-farm,town-market` and `rose,2026-04-20T15:00,town-market,glen-farm`, as when a dealer records neither buying her nor bringing her back. `t` says that she met bella there on 2 March, and `animals t town-market 2026-03-15` has her `present`. Should a stay at a listed premises have a longest length?
2. **Two ditto marks in a column of notes lose a move without a word.** Add a column `note`, blank except for a lone `"` on lines 11 and 12. By CSV's rules that's one note of two lines, so daisy's move on line 12 isn't read. She's `present` at hill-farm on 30 April, with no gap, though she left on 20 March. Should a cell of several lines get a warning?
3. **A `-` that's written for a blank is taken as a premises.** With `-` in each blank `from` and `to`, the file loads, and `animals t -` has the dead hazel `present` there. Animals can meet there too. Should a name need a letter or a digit?
4. **An animal that later moves show to be alive is listed as `dead`.** Add `daisy,2026-03-25T00:00,moor-farm,` and `daisy,2026-04-20T00:00,moor-farm,vale-farm`. `t` reports the gap, but `animals t moor-farm 2026-04-01` says `dead`, where any other gap gives `unknown`.
5. **A list leaves an animal off the premises where its gap ends.** `animals t moor-farm 2026-04-10T07:59` doesn't have ivy, though she leaves from there a minute later. She's `unknown` under brook-farm. This belongs with the open questions in NOTES.md.
6. **An arrival and a death in the same minute stop the server from starting.** Add `daisy,2026-03-25T00:00,moor-farm,ab` and `daisy,2026-03-25T00:00,ab,`, as an abattoir that records only the day might. They join up, but are refused as a contradiction.

Three limits that the owner has accepted reach the lists too, with no warning. An animal that was left at an unlisted market is `present` there for months. One move mistyped as 2062 makes animals `present` in 2030. A file that's cut between lines gives lists from the moves that are left.

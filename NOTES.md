# Notes

## What must always hold
1. Every chain that I'm shown is real: it starts at my herd or animal, both animals of each link were on the same premises in the same minute, and time never turns round along it.
2. I'm told of every animal that such a chain reaches, within my dates and circles.
3. Once my stop or exclusion is confirmed, I'm sent no chain that goes on through that animal or has a meeting on that premises, and I lose no animal that can be reached another way within my circles. If its only other chain is too long for them, it's dropped. The trace then ends `at-limit`, and widening far enough finds the animal again.
4. No animal is placed anywhere by guessing, or kept at a listed premises for more than seven days in one stay. Where its moves don't join up, or none shows it leaving by then, it has a gap.
5. I'm told of every gap of an animal that I hold, in the time for which it's traced, and of every gap whose animal may have been with my herd or with one that my trace follows. "Gaps" in README.md says where and when that may be.
6. What I do to one trace doesn't change another, whether it's mine or another officer's. Asking for a list, even for an earlier time, changes no trace and no later list.
7. A trace that runs out of room says so and never says `done` for that work, and my other traces and their stops are unchanged.
8. Every animal that I hold is counted under exactly one premises, unless it was born after the list's minute, and no other animal is counted. One is `present` only where its moves show it to be in that minute.
9. A list with no time has the same lines as one for the minute at which the records end.
10. A file that loads has no move hidden in another's row, and no two animals or two premises that differ only in case.

## Other rules
These are the ones that neither SPEC.md nor README.md gives.

### The records
- There's no sign-in: anyone who can reach the port may read all the records.
- A move that's recorded twice counts once. Two different moves of one animal in the same minute are a contradiction, even an arrival and a death that join up. So are two that are a minute apart and don't join up.
- An animal that moves after its death, or is born again, is still one animal. So a chain can go on through a second birth.
- A birth at a listed premises is an arrival, and a death there is a move that leaves, so the seven days apply to them too.
- Either file may begin with a byte order mark.
- A lone CR in a quoted cell counts as a line break, since it could hide a move too.
- In the transit list, a line of spaces is blank, but a name with a space beside it isn't a name.

### Traces
- A trace's dates are cut off where the records end, as its `started` line shows.
- An animal is reported once, by a shortest chain. A longer chain may reach it sooner. The trace follows it from that sooner time, but shows that chain only as part of other animals' chains.
- `at-limit` says that the widest circle reached an animal for the first time, or sooner than before. Widening may still add nobody.
- A stop or an exclusion never widens a trace, and can't be undone. An animal that was dropped is a new `contact` if widening reaches it again.
- A stop or an exclusion needs room to find circles again, so it can end a finished trace that it wouldn't make larger. If there's no room even to note it, `stopped` or `excluded` is followed at once by `ended`.
- A trace of an animal may exclude any premises, even the one where that animal stands.

### Lists
- A death is `dead` even at a listed premises. An animal that moved after its death, or was born again, is `dead` until then, though any other gap gives `unknown`.
- An animal is counted where its gap began until the move that ends the gap, though `history` places it where that move starts a minute sooner.
- A `places` or an `animals` that's refused for its arguments, its premises or its time doesn't wait for its trace.

# Notes

## What must always hold
1. Every chain that I'm shown is real: it starts at my herd or animal, both animals of each link were on the same premises in the same minute, and time never turns round along it.
2. I'm told of every animal that such a chain reaches, within my dates and circles.
3. Once my stop or exclusion is confirmed, I'm sent no chain that goes on through that animal or has a meeting on that premises, and I lose no animal that can be reached another way within my circles. If its only other chain is too long for them, it's dropped. The trace then ends `at-limit`, and widening far enough finds the animal again.
4. No animal is placed anywhere by guessing, or kept at a listed premises for more than seven days in one stay. Where its moves don't join up, or none shows it leaving by then, it has a gap.
5. I'm told of every gap of an animal that I hold, in the time for which it's traced, and of every gap whose animal may have been with my herd or with one that my trace follows. "Gaps" in README.md says where and when that may be.
6. What I do to one trace doesn't change another, whether it's mine or another officer's. Asking for a list, even for an earlier time, changes no trace and no later list.
7. A trace that runs out of room says so and never says `done` for that work, and my other traces and their stops are unchanged.
8. Every animal that I hold is counted under exactly one premises, unless it was born after the list's minute, and no other animal is counted. One is `present` only where its moves show it to be in that minute.
9. A list with no time has the same lines as one for the minute at which the records end.
10. A file that loads has no move hidden in another's row, and no two animals or two premises that differ only in case.

## Other rules
- A branch is all that's traced through one animal. The stopped animal is still a contact itself, and no chain goes on from it, however it was reached.
- Times go to the minute.
- There's no sign-in: anyone who can reach the port may read all the records.
- An animal is reported once, by a shortest chain. A longer chain may reach it sooner. The trace follows it from that sooner time, but shows that chain only as part of other animals' chains.
- An animal that leaves in the minute that another arrives hasn't met it. Time on the road isn't recorded, so a move takes no time.
- An animal isn't followed during a gap, but is followed again after it.
- A trace reports a gap if it falls in the time for which its animal is traced. It also reports one that began or ended on a premises where, during the gap, a followed animal stood or the herd under investigation was kept. At a listed premises, that has to be in the minutes for which README.md says that it counts. An animal isn't followed if it's stopped, on an excluded premises, or from the widest circle.
- A gap is reported once in each trace, and no stop or exclusion takes it back.
- `at-limit` says that the widest circle reached an animal for the first time, or sooner than before. Widening may still add nobody.
- A stop or an exclusion never widens a trace. It can't be undone, and a trace can't be narrowed. An animal that was dropped is a new `contact` if widening reaches it again.
- A stop or an exclusion takes room too. If there's none for it, `stopped` or `excluded` is followed at once by `ended`.
- Only a trace of a herd has an `own-herd`. A trace of an animal may exclude any premises, even the one where that animal stands.
- A birth at a transit premises is an arrival, and a death there is a move that leaves, so the seven days apply to them too.
- In a list, a death on a transit premises is `dead`. An animal that moved after its death, or was born again, is `dead` only until then.
- An animal has passed through a transit premises only if its next move leaves from there within seven days. Otherwise it's `unknown` there, even in the minute of its arrival.
- An animal is counted where its gap began until the move that ends the gap, though `history` places it where that move starts a minute sooner.
- A `places` or an `animals` that's refused for its arguments, its premises or its time doesn't wait for its trace.
- The records end at their latest move, even if its year was mistyped.
- A trace's dates are cut off where the records end, as its `started` line shows. One that begins after that is refused.
- A move that's listed twice counts once. Two different moves of one animal in the same minute are a contradiction, and so are two that are a minute apart and don't join up.
- A move after a death, or a second birth, is a gap and not an error.
- A lone CR in a quoted cell counts as a line break, since it could hide a move too.
- In the transit list, a line of spaces is blank, but a name with a space beside it isn't a name.
- A line that isn't a command closes the connection, unless it has a trace open.

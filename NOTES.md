# Notes

## Open questions about the spec
- **What is a branch?** Taken as everything that's traced through one animal. The stopped animal is still a contact itself, and no chain goes on from it, however it was reached.
- **Is an animal with no later move still where it last arrived?** Taken as yes, up to the time of the latest move in the records and no further. If an unrecorded move later comes to light, that stay becomes a gap.
- **Do records have a time of day?** Taken as yes, to the minute. With dates alone, the order of farm, market and farm on one day would be a guess.
- **Who may trace?** The records are made up, so there's no sign-in: anyone who can reach the port may read them all.

## What must always hold
1. Every chain that I'm shown is real: it starts at my herd or animal, both animals of each link were on the same premises in the same minute, and time never turns round along it.
2. I'm told of every animal that such a chain reaches, within my dates and circles.
3. Stopping a branch never loses an animal that can be reached another way.
4. Once my stop is confirmed, I'm sent no chain that goes on through that animal.
5. No animal is placed anywhere by guessing. Where its moves don't join up, I'm told of the gap.
6. What I do to one trace doesn't change another, whether it's mine or another officer's.

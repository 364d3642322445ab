# Notes

## Rules that must always hold
1. When I'm told that the aircraft is in balance, its weight and center of gravity are within the envelope, and no hold or position is over its weight limit.
2. Nothing is offloaded while something of lower priority that could be offloaded is still aboard, even if the ramp stops halfway.
3. If there's no plan, the ramp hears nothing, my load sheet and my offers don't change, and I'm shown the closest plan.
4. I'm never given a longer plan than one that the search looked at.
5. The ramp gets the plan's instructions in order, each once, and none until the one before is confirmed.
6. My load sheet shows what the ramp has confirmed and the late items that were accepted, as I gave them, and nothing else. A late item changes nothing else on the sheet or on offer, and one that's refused changes nothing at all.
7. I'm only told that there's no plan, or that a plan is the shortest, if that's so.
8. The ramp isn't sent an instruction that it has refused, in time or as I settled it, unless I offer it again.
9. A position has the same arm everywhere in the aircraft's list, on my sheet and in my offers, also after any run, settling or late item.
10. The ramp is never told to move an item to where it has no room, and my sheet never shows a clash, wherever a run stops, whatever I add and however I settle.
11. The ramp is never sent a swap if either item has moved since I offered it.
12. Offering offloads never costs me cargo, unless it saves me a step or there was no plan without them at the same effort.
13. A plan that restores the load has no step that could be left out, with the rest still restoring it, having room at every step and keeping the priority rule.

## Other rules
These are the ones that neither SPEC.md nor README.md gives.
- A load exactly on a limit is within it, and a weight below the envelope's lightest corner is outside it.
- "Closest" is by the kilograms outside the weight limits (the envelope's, the holds' and the positions', added up), and then by the millimeters outside the center of gravity limits.
- Weight limits apply to the finished load. A plan that stops isn't undone, so it may leave a hold or a position over its limit. A position's limit doesn't count what's in one that overlaps it.
- An overlap works both ways, however often it's listed, and holds for loose load too. It isn't passed on: two positions under one pallet don't shut out each other.
- A step that only makes room counts as an action, even if it harms the balance. An item isn't in its own way, a swap never makes room, and moves that wait on each other in a ring aren't a plan.
- Offloads are sent first, from the lowest priority up. After that, the next step is always the earliest offered of those left that has room.
- An item "could be offloaded" just while its offload is on offer, whether or not that helps the balance. So once the ramp refuses that offload, the next run may take off something of higher priority. Items of equal priority may come off in any order.
- Steps that a plan doesn't need are dropped one at a time, the heaviest offload first. Two that could only be left out together may stay in a plan without `is_shortest`.
- A sheet is refused if two holds or two items share a name, an item is in a hold or a position that the aircraft doesn't have, two items clash, a position has two arms, or it all weighs over 1,000 t. So is one that lists a position twice or in an unknown hold, or has it overlap itself or one that its hold doesn't list.
- An offer is refused if it names an item, a hold or a position that isn't there, is on offer already, or gives a position a second arm. A swap the other way round is the same offer, as is a move with another arm. One that changes nothing is accepted, and never chosen.
- A second arm for a position is only reported if nothing else is wrong with the sheet or the offer.
- A late item is refused if a new sheet with it as the last item would be, or else if it would clash with an unanswered move, or else if a move on offer gives its position another arm. A refusal doesn't hold up the next run. One that's accepted goes last on the sheet, and may take a position that a move on offer leads to, which then waits for room.
- An unanswered instruction stays on offer unless it's settled as done or refused. Until it's settled as done, it has freed no position or name, and its items haven't moved.
- An offer is weighed from where its items are now, so a swap that I offer again exchanges their present positions.

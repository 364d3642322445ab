# Notes

## Rules that must always hold
1. When I'm told that the aircraft is in balance, its weight and center of gravity are within the envelope, and no hold or position is over its weight limit.
2. Nothing is offloaded while something of lower priority that could be offloaded is still aboard, even if the ramp stops halfway.
3. If there's no plan, the ramp hears nothing, my load sheet and my offers don't change, and I'm shown the closest plan.
4. I'm never given a longer plan than one that the search looked at.
5. The ramp gets the plan's instructions in order, each once, and none until the one before is confirmed.
6. My load sheet shows what the ramp has confirmed and the late items that were accepted, as I gave them, and nothing else. A late item changes nothing else on the sheet or on offer, and one that's refused changes nothing at all.
7. I'm only told that there's no plan, or that a plan is the shortest, if that's so.
8. The ramp isn't sent an instruction that it has refused, in time or as I settled it, unless I offer it again.
9. A position has the same arm everywhere in the aircraft's list, on my sheet and in my offers, also after any run, settling or late item.
10. The ramp is never told to move an item to where it has no room, and my sheet never shows a clash, wherever a run stops, whatever I add and however I settle.
11. The ramp is never sent a swap if either item has moved since I offered it.
12. Offering offloads never costs me cargo, unless it saves me a step or there was no plan without them at the same effort.
13. A plan that restores the load has no step that could be left out, with the rest still restoring it, having room at every step and keeping the priority rule.

## Other rules
These are the ones that neither SPEC.md nor README.md gives.
- A load exactly on a limit is within it, and a weight below the envelope's lightest corner is outside it.
- "Closest" is by the kilograms outside the weight limits (the envelope's, the holds' and the positions', added up), and then by the millimeters outside the center of gravity limits.
- A plan that stops isn't undone, and may leave a hold or a position over its weight limit. A position's limit doesn't count what's in one that overlaps it.
- An overlap may be listed on either of its positions, on both, or more than once. It holds for loose load as it does for a container.
- An item isn't in its own way, so it may move to a position that overlaps the one that it leaves. A swap never makes room, and moves that wait on each other in a ring aren't a plan.
- An item "could be offloaded" just while its offload is on offer, whether or not that helps the balance. So once the ramp refuses that offload, the next run may take off something of higher priority. Items of equal priority may come off in any order.
- After a second search without the offloads, I get the better of the two plans, even if both are only closest ones.
- Steps that a plan doesn't need are dropped one at a time, the heaviest offload first. Two that could only be left out together may stay in a plan without `is_shortest`.
- A correction that changes nothing is accepted, and never chosen.
- A second arm for a position is only reported if nothing else is wrong with the sheet or the offer. So a repeat of a move fails as already offered, whatever its arm.
- An unanswered instruction is on offer until it's settled, so a move's arm still counts. A swap that I offer meanwhile is for the positions on my sheet, so it goes off offer if one of its items turns out to have moved.
- A late item may take a position that a move on offer leads to, and that move then waits for room. One that's refused doesn't hold up the next run.

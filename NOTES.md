# Notes

## Open questions
None.

## Rules that must always hold
1. When I'm told that the aircraft is in balance, its weight and center of gravity are within the envelope, and no hold or position is over its weight limit.
2. Nothing is offloaded while something of lower priority that could be offloaded is still aboard, even if the ramp stops halfway.
3. If there's no plan, the ramp hears nothing, my load sheet and my offers don't change, and I'm shown the closest plan.
4. I'm never given a longer plan than one that the search looked at.
5. The ramp gets the plan's instructions in order, each once, and none until the one before is confirmed.
6. My load sheet shows what the ramp has confirmed and the late items that I've added, and nothing else.
7. I'm only told that there's no plan, or that a plan is the shortest, if that's so.
8. The ramp isn't sent an instruction that it has refused, in time or as I settled it, unless I offer it again.
9. A position has the same arm everywhere in the aircraft's list, on my sheet and in my offers, also after any run, settling or late item.
10. The ramp is never told to move an item to where it has no room, and my sheet never shows a clash, wherever a run stops, whatever I add and however I settle.
11. A late item that's accepted is on my sheet as I gave it, and nothing else on the sheet or on offer has changed.
12. A late item that's refused changes nothing.
13. The ramp is never sent a swap if either item has moved since I offered it.
14. Offering offloads never costs me cargo, unless it saves me a step or there was no plan without them at the same effort.
15. A plan that restores the load has no step that could be left out, with the rest still restoring it, having room at every step and keeping the priority rule.

## Other rules
- There's one envelope, checked for one weight.
- A plan handles each item at most once. It never chains two swaps, or swaps an item and then offloads it, and "no plan" in rule 7 leaves those out.
- Every plan has room at every step, even a closest one, and rule 7 speaks of just those plans. Moves that wait on each other in a ring aren't a plan.
- A step that only makes room counts as an action, and may be chosen even if it harms the balance. A swap never makes room, since it leaves both positions taken.
- An item isn't in its own way, so it may move to a position that overlaps the one that it leaves.
- A hold's or a position's weight limit applies to the finished load, and not between steps. So a plan that stops halfway may leave either over its limit.
- A position's weight limit counts what's in that position, and not what's in one that overlaps it.
- An overlap may be listed on either of its positions, on both, or more than once. It holds for loose load as it does for a container.
- Any item whose offload is on offer could be offloaded, whether or not that helps the balance. A controller who wants an item to stay doesn't offer its offload.
- "Closest" is by the kilograms outside the weight limits (the envelope's, the holds' and the positions', added up), and then by the millimeters outside the center of gravity limits.
- The search may stop early, so long as it says so: by `:gave_up` if it has no plan, and otherwise by a plan without `is_shortest`.
- A load exactly on a limit is within it. A weight below the envelope's lightest corner is outside it.
- Of equally short plans, the one that offloads the least weight wins, as far as the search got. A plan is only marked as the shortest if no equally short one offloads less.
- A search that's cut short is followed by one without the offloads, with the same effort, and I get the better plan. That goes for a closest plan too.
- Steps that a plan doesn't need are dropped one at a time, the heaviest offload first. Two that could only be left out together may stay in a plan without `is_shortest`.
- Offloads are sent first, from the lowest priority up, and after that the next step is always the earliest offered of those left that has room.
- Items of equal priority may be offloaded in any order.
- Once the ramp refuses an offload, in time or late, that item no longer counts as one that could be offloaded, so the next run may take off something of higher priority.
- A plan that stops isn't undone. A confirmed action goes off offer, as does any for an item that has left.
- A swap goes off offer once either of its items has been moved or swapped, whether that's confirmed or settled as done. Their moves and offloads stay. An instruction that's refused, unanswered or settled as not done takes no other swap off offer.
- A swap that I offer while an instruction is unanswered is for the positions on my sheet, so it too goes off offer if one of its items turns out to have moved.
- An action is weighed from where its items are when the plan is made, so a swap that I offer again exchanges their present positions.
- The same correction can't be on offer twice, and a swap is the same whichever item is named first. A position is known by its hold and its name, so a move's instruction gives both, and a move with another arm is the same move. A correction that changes nothing is accepted, and never chosen.
- A second arm for a position is only reported if nothing else is wrong with the sheet or the offer. So a repeat of a move fails as already offered, whatever its arm.
- Settling is final. A refusal that comes after I've settled isn't recorded, so the next run may send that instruction again.
- A move that got no answer is on offer until it's settled, so its arm still counts.
- A late item goes at the end of the sheet's items, counts at once, and has nothing on offer, even if it has the name of one that was offloaded. The ramp is sent nothing.
- A late item gets the error that a new sheet would, with it as the last item. That comes before any error about an offer or an unanswered move.
- An unanswered instruction hasn't freed a position or a name for a late item until it's settled as done.
- A late item that would clash with an unanswered move is refused. I have to settle first, and add it then.
- A late item that's refused doesn't hold up the next run.
- A late item is refused if it gives its position another arm than a move on offer does.
- A late item may take a position that a move on offer leads to. That move stays on offer, and waits for room.

# Notes

## Open questions
- **What if the ramp refuses an instruction that I've already settled as not done?** We take settling to be the ramp's last word on it, so there's no way to record that, and the next run may send it again. The alternative is a call that takes any action off offer.
- **Are hold limits only weights?** We take them to be. Volume, and how many containers fit in a position, aren't known to the planner, so it may send two items to one position if both moves are on offer.
- **Is there one envelope?** We check one, for one weight. Zero-fuel, takeoff and landing limits aren't checked together.

## Rules that must always hold
1. When I'm told that the aircraft is in balance, its weight and center of gravity are within the envelope, and no hold is over its limit.
2. Nothing is offloaded while something of lower priority that could be offloaded is still aboard, even if the ramp stops halfway.
3. If there's no plan, the ramp hears nothing, my load sheet and my offers don't change, and I'm shown the closest plan.
4. I'm never given a longer plan than one that the search looked at.
5. The ramp gets the plan's instructions in order, each once, and none until the one before is confirmed.
6. My load sheet shows what the ramp has confirmed, and nothing else.
7. I'm only told that there's no plan, or that a plan is the shortest, if that's so.
8. The ramp isn't sent an instruction that it has refused, however late it refused, unless I offer it again.
9. A position has the same arm everywhere on my sheet and in my offers, also after any run or settling.

## Other rules
- A plan handles each item at most once. It never chains two swaps, or swaps an item and then offloads it, and "no plan" in rule 7 leaves those out.
- A hold's weight limit applies to the finished load, and not between steps. So a plan that stops halfway may leave a hold over its limit.
- Any item whose offload is on offer could be offloaded, whether or not that helps the balance. A controller who wants an item to stay doesn't offer its offload.
- "Closest" is by the kilograms outside the weight limits (the envelope's and the holds', added up), and then by the millimeters outside the center of gravity limits.
- The search may stop early, so long as it says so: by `:gave_up` if it has no plan, and otherwise by a plan without `is_shortest`.
- A load exactly on a limit is within it. A weight below the envelope's lightest corner is outside it.
- Of equally short plans, the one that offloads the least weight wins, as far as the search got.
- Offloads are sent first, from the lowest priority up, and then moves and swaps in the order that they were offered.
- Items of equal priority may be offloaded in any order.
- Once the ramp refuses an offload, in time or late, that item no longer counts as one that could be offloaded, so the next run may take off something of higher priority.
- A plan that stops isn't undone. A confirmed action goes off offer, as does any for an item that has left.
- An action is weighed from where its items are when the plan is made, so a swap exchanges their current positions.
- The same correction can't be on offer twice, and a swap is the same whichever item is named first. A position is known by its hold and its name, so a move's instruction gives both, and a move with another arm is the same move. A correction that changes nothing is accepted, and never chosen.
- A second arm for a position is only reported if nothing else is wrong with the sheet or the offer. So a repeat of a move fails as already offered, whatever its arm.
- A move that got no answer is on offer until it's settled, so its arm still counts.

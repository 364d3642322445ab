# Notes

## Open questions
- **Which deadload "could be offloaded instead"?** We take it to be any item with an offload on offer, whether or not taking it off helps the balance. That follows the spec's first sentence ("never offloading higher-priority deadload before lower"), and can't break the rule under the other reading. The price: mail in the nose of a tail-heavy aircraft comes off before express freight in the tail, and that can leave no plan at all. A controller who wants the mail to stay doesn't offer its offload.
- **What is "closest"?** We take the fewest kilograms outside the weight limits (the envelope's and the holds', added up), and then the fewest millimeters outside the center of gravity limits. So 1 kg too much counts as worse than any error in trim.
- **Are hold limits only weights?** We take them to be. Volume, and how many containers fit in a position, aren't known to the planner, so it may send two items to one position if both moves are on offer.
- **Is there one envelope?** We check one, for one weight. Zero-fuel, takeoff and landing limits aren't checked together.

## Rules that must always hold
1. When I'm told that the aircraft is in balance, its weight and center of gravity are within the envelope, and no hold is over its limit.
2. Nothing is offloaded while something of lower priority that could be offloaded is still aboard, even if the ramp stops halfway.
3. If there's no plan, the ramp hears nothing, my load sheet doesn't change, and I'm shown the closest plan.
4. I'm never given a longer plan than one that the search looked at.
5. The ramp gets the plan's instructions in order, each once, and none until the one before is confirmed.
6. My load sheet shows what the ramp has confirmed, and nothing else.

# Reviews
Bugs 1 to 3 have since been fixed, and so have behaviors 2, 11 and 13. The owner has decided to keep the rest.

## 2027-01-07, at fac7757
Two bugs. Neither gives a load that's out of limits.

**Tried,** from a caller that added the package with `stet add`
- 120,000 random sessions of offers, runs, refusals, silence, settling and late items, against a separate model in exact fractions. They had up to 9 items, with and without listed positions, aircraft of 1 kg to 900 t, the longest arms, the extreme priorities and many ties. Every plan, order, handler, miss, sheet and list of offers agreed, and nothing panicked.
- 400 loads of 28 or 60 items built from a known answer. Each got a plan that was no longer than that answer.
- 200 tail-heavy wide-bodies with and without their offloads on offer, small loads at each effort from 0 to 99, and loads of up to 1,000 items, changing one argument at a time.
- README's first example and its late item, and the gaps that README.md and NOTES.md name.

### Bug 1: a search that's cut short can say `is_shortest`, and offload cargo that needn't come off
**Input.** The envelope and holds of README's first example, and an aircraft of 56,000 kg at 19,350 mm. A (500 kg), B (200 kg) and C (200 kg) all have priority 2, and are in its `back`. On offer, in this order, are A's offload, C's offload, B's move to `front` and C's move to `front`. `effort` is 38.

**Right answer.** Move B and move C, as it does with an effort of 100, or else a plan with `is_shortest` false. README says that "a plan from a search that was cut short … has `is_shortest` false", and that of equally short plans the one that offloads least wins. NOTES.md lets the search stop early only "so long as it says so".

**What it did.** It offloaded A and moved B, with `is_shortest` true. So 500 kg stays behind, and nothing tells the controller that more effort could have kept it aboard.

**It happens at the default effort too,** on 2 of the 200 wide-bodies. In this one, the default offloads the 557 kg in A13, in a plan of four steps with `is_shortest` true. An effort of 200,000,000 gives four steps that offload nothing.
- The aircraft is 150,000 kg at 34,298 mm, with limits of 32,200 and 33,500 mm from 120,000 to 200,000 kg.
- The forward hold takes 18,000 kg and lists F0 to F15, at `15_000 + i / 2 * 1_600`. The aft hold takes 15,000 kg and lists A0 to A13, at `40_000 + i / 2 * 1_600`. Each takes one item.
- The items have one priority. Their positions and weights, in order, are F10 963, A0 897, A3 494, A9 452, F0 629, F8 1151, F4 747, F6 756, A8 399, F2 979, A6 321, A12 555, F1 918, A11 451, A10 459, F13 552, F11 1127, A5 1054, F5 1193, F7 824, A4 663, F14 605, F9 892, F15 317, A13 557, A7 659, A2 513 and A1 702.
- On offer are each item's move to every other position, then every swap, and then every offload.

### Bug 2: listing one overlap takes a plan from 1 s to 88 s
**Input.** The envelope, holds and 1,000 pieces of test/full_load.stet, with a forward limit of 40,000 kg and an aircraft of 200,000 kg at 34,000 mm, at the default effort.
- The forward hold lists C0 to C15, at `11_000 - 400 * i`, each with a container of 100 kg and priority 9 in it. It also lists "bulk", for any number, and an empty "P", both at 12,000 mm.
- For each piece, a move to bulk, its offload and a move to each of C0 to C15 are on offer. README allows a move to a position that's taken.
- Call `plan()`, first as it is, and then with `overlaps: ["P"]` on bulk. Nothing is in P, and nothing is offered to it.

**Right answer.** A second or so both times. README says that the default effort "takes about half a second with a few holds, and three seconds with 100", and effort is a caller's only way to limit the wait.

**What it did.** It took 0.9 s without the overlap and 88 s with it, for 352 steps and the same final moment. With four containers, at 9,000 to 9,300 mm, in place of the 16, it took 0.4 s and 18 s. It takes a long plan to show this: one of 158 steps, for 300 pieces, took 1 s.

### For the owner to decide
These follow README.md and NOTES.md, but could hurt a user. I saw each of them.
1. **A late item that's refused is still aboard, and the next run can say `:restored`.** In the ticket's case 6, the loaders have moved A without answering, and stow 2,500 kg in 41. `add_item` refuses that as a clash. After settling as done, a run says `:restored`, though the real load is 36 mm out. Should a refused item hold up the next run?
2. **`run` sends a plan from a search that was cut short, even if it offloads needlessly.** 23 more of the 200 wide-bodies lost 584 to 1,874 kg, with `is_shortest` false. With no offloads on offer, each got an equally short plan.
3. **More offers can lose an easy plan.** An overweight load of 250 bags, each with its own priority, is restored with their moves and offloads on offer. With swaps between the holds too, it's `:gave_up`, 340 kg out.
4. **Lower priority has to come off even if that harms the balance.** On the ticket's aircraft at 19,450 mm, with 600 kg of mail in 11 and A in 42, offloading A restores the load. Offer the mail's offload too, and it's `:impossible`. SPEC.md only protects A from load that could be offloaded "instead".
5. **Once the ramp refuses to offload the mail, the next run takes off higher priority,** with the mail still aboard.
6. **`:impossible` leaves out plans that handle an item twice.** Two containers that have to change places get it, even with all three moves by way of an empty position on offer.
7. **A plan that stops halfway can leave a hold over its limit.** One that began within it ended 200 kg over. The sheet's miss shows that.
8. **A mistyped arm in a hold with no listed positions gives a false `:restored`.** A move to 1,070 mm, for 10,700, passed a load that was 60 mm out.
9. **A refusal rules out just that instruction.** After the ramp refused to move A to 11, the next run had it swap A with the item in 11.
10. **The time to make offers grows with their square.** 20,000 take 2 s, every swap of 400 bags (79,800) takes 26 s, and 99,000 moves take 77 s. README gives no limit.

## 2027-01-07, at 2a6fe06
One new bug, which stops a caller from shipping. I saw no wrong plan. The code hasn't changed since the review above, so its two bugs are still open.

**Tried,** where that review didn't look
- Building, proving and releasing a program that imports the package, and reading the package's errors from there.
- Handlers that wait, panic or can fail, runs that are canceled or stopped, and three planners at once. The compiler refuses a handler that can fail, a copy of a planner, and a sheet or an envelope that's built or edited by hand.
- 40,000 small loads on jagged, pointed and crossed envelopes of up to eight corners a side, some underweight, against a separate model in exact fractions. Every miss, length, weight offloaded and refusal of an envelope agreed.
- 1,200 loads of 20 to 60 items built from a known answer, with 0 to 200 kg to spare in each hold. 39 got `:gave_up`, all with nothing to spare, and 2 got a longer plan than that answer. None got `:impossible`.
- 300 narrow-bodies with 60 to 180 loose bags, with each plan replayed and each of its steps left out in turn.
- Time and memory with up to 1,000 priorities, 100 holds and 1,000 corners. The worst was 2.3 s and 1.4 GB, for 1,000 priorities in 100 holds.

### Bug 3: README's first example can't be released
**Input.** Run `stet new caller tool`, and delete its sample's test/, src/rules.stet and src/main.tests. In it, run `stet add DIR ops/trim`, where DIR is a clean checkout of this package. Make README's first example its src/main.stet, and run `stet release`.

**Right answer.** It builds out/main. SPEC.md asks for "a package that other programs import", this is how README says to do that, and a release is how a Stet program is shipped.

**What it did.** After a minute or more of proving, it built nothing:

    release: FAILED: 3 claims aren't proved (deps/ops.trim/candidates.stet:62, deps/ops.trim/proofs/room.stet:125, deps/ops.trim/sheet.stet:206).

For each one, "the search reached its limit". None was shown to be false.
- demo/main.stet fails the same way as a caller. Added as `air/trim`, README's example fails with candidates.stet:174 in place of line 62.
- It didn't help to pass `--thorough`, to mark the package `trusted`, or to pass `--fresh` with proofs/found copied into the caller. I didn't try a copy from `stet publish`.
- `stet run` and `stet build` work in the caller. One that only makes a sheet and asks for its miss can be released.
- **The package's own checks don't show it.** In its own folder, `stet release`, `stet release demo/main.stet` and `stet prove --thorough --fresh` all pass.

### For the owner to decide
These break no rule in SPEC.md, README.md or NOTES.md, but could hurt a user. The numbers carry on from the list above.

11. **An old swap can send an item somewhere that nobody offered.** On the ticket's aircraft at 19,300 mm, A (300 kg) is in 41 and B (900 kg) in 42, and their swap and A's move to 11 are on offer. A run moves A. After the late mail, the plan is that swap, which now puts B in the forward hold, where it may not be allowed. Should a swap go off offer once one of its items has moved?
12. **Nothing can be taken back.** There's no call to withdraw an offer, or to correct a late item that was mistyped. It takes a new planner, which doesn't know what the ramp has refused.
13. **A plan from a search that was cut short can have an offload that does nothing for it.** In 3 of the 300 narrow-bodies, the same plan without one offload, of 81 to 91 kg, restores the load and keeps the priority rule. Each had `is_shortest` false.
14. **An envelope with a step in it is refused.** A forward limit that jumps from 18,550 to 18,700 mm at 55,000 kg fails with `:corners_not_rising`. The controller has to redraw it, and README doesn't say how, or that a side runs straight in arm between its corners.
15. **A run that's already canceled still sends an instruction.** Under `tasks.limit_waits`, with the time up before `run` began, the first handler was called. It has to check for that itself, and has no reply that means "not sent".
16. **A handler that panics loses the record of the run.** When the second handler panicked, the program ended with the first step confirmed and no outcome. The compiler doesn't let `tasks.isolated` keep the planner through that.
17. **A late item of 0 kg panics,** where the caller builds the `Item`, and doesn't get an error. README doesn't say that the least weight is 1 kg, or that a caller has to check the ranges first.

# Reviews
Each review describes the program as it then was. The starvation bug, case 3's burying and the header's labels have since been fixed. The owner has kept the other cases as they are, and NOTES.md and README.md give them as rules.

## 2027-01-09, at d1e847c
No bug found.

### What was tried
Everything went through the C++ wrapper, on a library from `stet build`.
- 40,000 random runs, with 7 million lifts, in a separate simulator that keeps its own stacks. They had blocks of 1 to 24 bays, half of them full, gaps wider than the block, uneven cranes, late or ignored recalls, patchy `carrying` reports, changing plans, cancellations, and tied or extreme due times. There was no accident, lost container, wrong refusal or standstill, and all the work and tidying ended.
- The largest block, with 9.9 million containers. An order took 0.1 to 0.3 s and a plan of them all about 4 s, as README.md says. Ids that differ only in their high bits made no difference.
- Two million containers through one director, with no growth in memory. Four directors at once, each passed between threads. Numbers far out of range, which were refused.
- README.md's example and the demo, which print what it says, and the demo's traffic on other layouts.

### For the owner to decide
These follow NOTES.md, but could hurt a user. Unless a case says otherwise, the block has 10 bays, 1 row, 3 tiers, a gap of 2 and 2 handover bays. Stacks are listed from the ground up.

1. **A held container in the middle of a ship's requests can't be canceled, so it's loaded.** Bays 0 to 2 hold 1, 2 and 3. Plan them in that order, request all three, and cancel 2. That's refused, and the ship gets 1, 2 and 3. The ticket names a customs hold as its purpose, and lists no such refusal. The way round in NOTES.md works, but 3 loses its age, so a request that was made after it goes first. This is the open question in NOTES.md.
2. **A canceled container holds up the rest of its plan.** Plan 1 and 2, request 1, and cancel it. A request for 2 is refused until 1 is requested again or a new plan leaves it out. Meanwhile the held container is staged for the ship.
3. **A dig that's no longer needed can bury a live request.** The block has 3 bays, 2 tiers, a gap of 1 and 1 handover bay, and holds 1, 2 / 3 / 4, 5. Request 1 and then 3 at the sea end, take the order to dig 2 onto 3, and cancel 1. The crane isn't recalled, so it buries 3, and then digs 2 back. The ticket allows that. Nor is such a dig recalled for new work, as tidying would be.
4. **SPEC.md's rule against burying holds when a lift is ordered, and not when it lands.** Bay 0 holds 1, 2 and bay 1 holds 3. Request 1, report the dig of 2 as carried, and request 3. Then 2 is set on 3, though eight stacks are empty. The same goes for an unloaded crane if the simulator ignores recalls.
5. **With tied due times, a container that's due soonest can stay covered.** A stack that's due at 10, 90 and 10 gets no order in an otherwise empty block. Ties are common if times are given by the day or by the ship. Nothing at all is tidied if every bay is a handover bay.
6. **A truck can wait for a ship while its own crane is idle.** Bay 0 holds 1, 5, 6 and bay 5 holds 9, 2. Plan and request 1 and 2, and then request 9 at the land end. The land crane gets no order until 1 has been dug out and both have been loaded.
7. **A crane that's slow to break off may never finish the oldest request.** The block has 6 bays, 2 tiers, a gap of 1 and 1 handover bay. Bay 0 holds 1, 2, bay 1 holds 3, and the rest are full. Request 1 and then 3 at the sea end, and take the order to dig 2 onto 3. A truck's pickup from bay 5 recalls it, an arrival fills that place, and once the crane has broken off it gets the same order. That repeats for as long as such trucks come. Asking `is_recalled` again just before breaking off would avoid this case.

## 2027-01-09, at 25aa066
One bug found, which takes unusual timing. The first review's seven cases still stand, since no code has changed.

### Bug: a request can starve while the container on top of it is requested and canceled
**Input.** The block has 10 bays, 1 row, 3 tiers, a gap of 2 and 2 handover bays. Bay 4 holds 1, 2 from the ground up, and everything is due at 10. Take all the orders after each report. A container arrives at the sea end and another at the land end, so both cranes are busy. Request 1 at the land end. Then repeat these steps:
1. Request 2 at the sea end.
2. The land crane finishes. Report new work at the land end: by turns, a request for its last arrival, and a new arrival.
3. Cancel 2.
4. The sea crane finishes. Report new work at the sea end in the same way.

**The right answer.** The truck gets 1 within a few rounds, as it does in round 2 if steps 1 and 3 are left out. It's the oldest work, both cranes finish every order, and none is recalled or broken off. Rule 6 in NOTES.md says that every requested container then comes out. README.md says, as tested, that newer work can't starve older work "if the cranes finish their orders", with or without cancellations.

**What it did.** In 100,000 rounds, the cranes made 100,000 newer deliveries, and neither was ordered to lift 1 or 2. Container 1 only came out once the reports stopped.

**How likely it is.** The delay only lasts while requests and cancellations keep falling between the cranes' reports like this, so real traffic would seldom lose more than a round or two. The search below found other such cycles. In one, a crane keeps giving way and approaching again, and never makes the lift. In another, the oldest work is an arrival, whose crane is recalled each time that the container it would cover is requested, and gets the same order once that's canceled. Every cycle that it found needs cancellations.

### What was tried
The first review used random runs on a library from `stet build`. This one used C++ callers on the library from README.md's `stet release` command, which passes.
- A search of every sequence of reports on blocks of 4 to 10 places, with up to four pieces of work waiting. It looked for standstills, for cranes that never stop, and for cycles that never serve the oldest work. There were 19 setups and 43 million states, with different mixes of cancellations, one ship's plans, prompt recalls, `carrying` reports and several reports between orders. Fourteen were searched to the end, and five until time ran out. It found only the bug above.
- The tickets' promises that orders are as before, and no slower. About 1.5 million orders matched the code from before cancellations, with and without plans, and the code from before plans. `next_order` runs about 1% more instructions. The orders were also the same from `stet build`, and with due times shifted and in other units.
- Ways that a simulator might host it: two source files, a shared object, a global director, a fiber with an 80 KB stack, a forked child and 2,000 short-lived threads. Valgrind and the address and undefined-behavior sanitizers found no fault.
- Blocks of 1,050 to 9,600 places, up to 97% full, with stock that's sorted, reversed, tied or random, with everything waiting at once, and with a ship for each container. Sorted stock needed no tidying or digging, tidying always took fewer lifts than there were containers, and the longest run took 7 s.

### For the owner to decide
These follow NOTES.md and the tickets, but could hurt a user. The block is as above.

8. **A later ship can take the whole sea half from the next one.** Bays 6 to 9 hold 11 to 22, three each from the ground up, and bay 5 holds 1. Ship 7's plan is 1, due at 100, and ship 8's is 11 to 22, due from 1,000. All twelve of ship 8's are staged, which fills the sea half, so ship 7's never is.
9. **Canceled containers can fill the handover bays, and nothing clears them.** Cancel six requests, each after its handover has been ordered. Bays 4 and 5 are then full, and a quiet spell moves none of them. From then on there are no handovers, so the land crane fetches a truck's container all the way from bay 0.

### Also noticed
The released twinyard.h lists two of `Director`'s claims as "not proved", and one is that a canceled container stays. `stet prove twinyard.stet --list-claims -v` shows both as proved in each method that they cover, so README.md is right, but the header could mislead a C++ reader.

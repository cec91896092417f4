# Reviews

## 2027-01-09, at d1e847c
No bug found.

### What was tried
Everything went through the C++ wrapper, on a library from `stet build`.
- 40,000 random runs, with 7 million lifts, in a separate simulator that keeps its own stacks. They had blocks of 1 to 24 bays, half of them full, gaps wider than the block, uneven cranes, late or ignored recalls, patchy `carrying` reports, changing plans, cancellations, and tied or extreme due times. There was no accident, lost container, wrong refusal or standstill, and all the work and tidying ended.
- The largest block, with 9.9 million containers. An order took 0.1 to 0.3 s and a plan of them all about 4 s, as README.md says. Ids that differ only in their high bits made no difference.
- Two million containers through one director, with no growth in memory. Four directors at once, each passed between threads. Numbers far out of range, which were refused.
- README.md's example and the demo, which print what it says, and the demo's traffic on other layouts.

### For the owner to decide
These follow NOTES.md, but could hurt a user. Unless a case says otherwise, the block has 10 bays, 1 row, 3 tiers, a gap of 2 and 2 handover bays. Stacks are listed from the ground up.

1. **A held container in the middle of a ship's requests can't be canceled, so it's loaded.** Bays 0 to 2 hold 1, 2 and 3. Plan them in that order, request all three, and cancel 2. That's refused, and the ship gets 1, 2 and 3. The ticket names a customs hold as its purpose, and lists no such refusal. The way round in NOTES.md works, but 3 loses its age, so a request that was made after it goes first. This is the open question in NOTES.md.
2. **A canceled container holds up the rest of its plan.** Plan 1 and 2, request 1, and cancel it. A request for 2 is refused until 1 is requested again or a new plan leaves it out. Meanwhile the held container is staged for the ship.
3. **A dig that's no longer needed can bury a live request.** The block has 3 bays, 2 tiers, a gap of 1 and 1 handover bay, and holds 1, 2 / 3 / 4, 5. Request 1 and then 3 at the sea end, take the order to dig 2 onto 3, and cancel 1. The crane isn't recalled, so it buries 3, and then digs 2 back. The ticket allows that. Nor is such a dig recalled for new work, as tidying would be.
4. **SPEC.md's rule against burying holds when a lift is ordered, and not when it lands.** Bay 0 holds 1, 2 and bay 1 holds 3. Request 1, report the dig of 2 as carried, and request 3. Then 2 is set on 3, though eight stacks are empty. The same goes for an unloaded crane if the simulator ignores recalls.
5. **With tied due times, a container that's due soonest can stay covered.** A stack that's due at 10, 90 and 10 gets no order in an otherwise empty block. Ties are common if times are given by the day or by the ship. Nothing at all is tidied if every bay is a handover bay.
6. **A truck can wait for a ship while its own crane is idle.** Bay 0 holds 1, 5, 6 and bay 5 holds 9, 2. Plan and request 1 and 2, and then request 9 at the land end. The land crane gets no order until 1 has been dug out and both have been loaded.
7. **A crane that's slow to break off may never finish the oldest request.** The block has 6 bays, 2 tiers, a gap of 1 and 1 handover bay. Bay 0 holds 1, 2, bay 1 holds 3, and the rest are full. Request 1 and then 3 at the sea end, and take the order to dig 2 onto 3. A truck's pickup from bay 5 recalls it, an arrival fills that place, and once the crane has broken off it gets the same order. That repeats for as long as such trucks come. Asking `is_recalled` again just before breaking off would avoid this case.

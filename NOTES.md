# Notes

## Open questions about the spec
- **Can each crane reach every bay?** The spec doesn't say. We assume so: each transfer point is one safety gap beyond the end of the block, so a crane that stands at its own is out of the other's way. A yard with less room than that can't be described.
- **Do ships come before trucks?** The spec doesn't say. Neither does here: the work that was reported first goes first, so that nobody waits forever.
- **Is it a quiet spell when only one crane has nothing to do?** We say no. It's quiet when no arrival and no pickup is waiting at either end.
- **Can a loaded crane be sent somewhere else?** We assume not. So a dig can bury a request although there's a harmless place, if the request is made or the place opens after the crane has picked up. In the demo's traffic that's 2 digs in 700. A loaded crane finishes its tidying too. The alternative is a new kind of order, which the simulator would have to follow.
- **Should tidying move a container that's due soonest, to get at one under it?** We say no. So if a stack's due times are 10, 90 and 10 from the ground up, the lower 10 stays covered, even with empty stacks nearby. That's common if a whole ship shares one due time. The alternative takes two tidying lifts to save a dig, and saved up to 5% of the digs in a trial.
- **May tidying use the handover bays?** We say no, to keep them clear. So if every bay is a handover bay, nothing is ever tidied.
- **How far ahead should tidying look?** We set no limit. In the demo it takes 6,400 lifts to save 1,500 digs, and halves a ship's usual wait. The alternative is a horizon, for which the simulator would have to report the time.

## Rules that always hold
1. The track ranges granted to the two cranes keep the safety gap between them, and no order takes a crane outside its range.
2. Only a stack's top container is lifted.
3. No stack goes over its height limit.
4. Digging never buries another requested container when a harmless place is available.
5. No container is lost or duplicated, and one leaves only at the end where it was requested.
6. Every arrival is stacked and every requested container comes out. The cranes never wait for each other forever. This needs cranes that go on finishing orders, and don't break them all off. A crane that's slow to break off can be recalled from the same lift again and again, since newer work can take the harmless place meanwhile.
7. Tidying never starts while real work is waiting, and is recalled when some arrives. So is a trip that makes room for tidying.
8. The oldest work goes first. Older work is only passed over if its crane is busy, or if it's waiting for a harmless place.

## Other rules
- A harmless place is any stack in the block that has room and holds no requested container. A crane crosses the whole block, or waits for the other one, to use it. Arrivals, handovers and tidying follow rule 4 too.
- Rule 4 is judged when a lift is ordered. If a later request or a newly harmless place makes the lift break that rule, it's recalled. It still goes ahead if the crane is already loaded, or the simulator ignores the recall.
- With no harmless place, only the oldest work may bury a request, and it buries the one that will be served last. Newer work waits.
- A block takes `bays × rows × tiers − (tiers − 1)` containers, counting those that wait at its ends, so that any of them can be dug out. An arrival beyond that is refused.
- Each end's arrivals are stacked in the order they came. A container can be requested while it's waiting, and is then stacked before it's fetched.
- A requested container that covers another goes out first, even if it was requested later. So deliveries aren't always in the order of their requests.
- A request can't be canceled, and a due time can't be changed. An id can be used again once its container has left, which includes being reported as carried to its ship or truck.
- A container is dug out by the crane whose half it's in. In a handover bay, it's dug out by the crane that will deliver it.
- A container in the far half is handed over if a handover bay has a harmless place. Otherwise the crane that delivers it fetches it.
- A crane starts no newer lift while the oldest work is in its half, even if the other crane is to fetch that container.
- If the bays outside the handover bays can't be shared evenly, the land half has one more.
- A place is chosen by its distance, with a penalty for covering a container that's due sooner, for the other crane's half, and most of all for a handover bay.
- When both cranes are at rest and want the same track, the one with newer work or none gives way. A crane that's busy finishes its order first.
- Tidying moves a top container that's due later than one under it, starting with the soonest one covered on each crane's side. It only moves it to where everything is due later than that one, and never into a handover bay.

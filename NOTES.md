# Notes

## Rules that always hold
1. The track ranges granted to the two cranes keep the safety gap between them, and no order takes a crane outside its range.
2. Only a stack's top container is lifted.
3. No stack goes over its height limit.
4. No lift of any kind is ordered onto a requested container while a harmless place is available. A crane crosses the whole block, or waits for the other one, to use it.
5. No container is lost or duplicated, and one leaves only at the end where it was requested.
6. Every arrival is stacked and every requested container comes out. The oldest work gets done whatever else is requested, canceled or arrives meanwhile, and the cranes never wait for each other forever. This needs cranes that go on finishing orders, and don't break them all off.
7. The oldest work goes first, and ships don't outrank trucks. Older work is only passed over if its crane is busy, or if it's waiting for a harmless place or for its turn in a ship's plan.
8. Tidying and staging only start in a quiet spell. Left alone, they come to an end.
9. A ship gets its planned containers in its plan's order, whatever is reported meanwhile, and a truck never gets one.
10. A cancellation moves nothing, and every other request keeps its end and its age. Its container stays in the yard until it's requested again.
11. An order that has been given never changes, and a loaded crane finishes its lift. A crane that isn't yet loaded is recalled, and may break off or finish, exactly while one of these is true of the yard as it now is:
    - It's tidying or staging, or giving way for either, and work is waiting.
    - Its lift would bury a request, and there's a harmless place. Nothing else recalls a handover, even a canceled one.
    - Its lift is a dig that would bury a request, and nothing under the dug container is requested. A request for that container itself doesn't count.

    So a recall can end by itself. It can also come again and again for the same lift, since newer work can take the harmless place, and requests can be canceled and made again.

## Other rules
- Each crane can reach every bay, since each transfer point is one safety gap beyond the end of the block.
- It's a quiet spell when no arrival and no pickup is waiting at either end, and not when just one crane has nothing to do.
- A harmless place is any stack in the block that has room and holds no requested container.
- With no harmless place, only the oldest work may bury a request, and it buries the one that will be served last. Newer work waits.
- A block takes `bays × rows × tiers − (tiers − 1)` containers, counting those that wait at its ends, so that any of them can be dug out. An arrival beyond that is refused.
- Each end's arrivals are stacked in the order they came. A container can be requested while it's waiting, and is then stacked before it's fetched.
- A requested container that covers another goes out first, even if it was requested later, unless its turn in a plan hasn't come. So deliveries aren't always in the order of their requests.
- Only a plan changes a due time. An id can be used again once its container has left, which includes being reported as carried to its ship or truck.
- A container is dug out by the crane whose half it's in. In a handover bay, it's dug out by the crane that will deliver it.
- A container in the far half is handed over if a handover bay has a harmless place. Otherwise the crane that delivers it fetches it.
- A crane starts no newer lift while the oldest work is in its half, even if the other crane is to fetch that container.
- If the bays outside the handover bays can't be shared evenly, the land half has one more.
- A place is chosen by its distance, with a penalty for covering a container that's due sooner, for the other crane's half, and most of all for a handover bay.
- When both cranes are at rest and want the same track, the one with newer work or none gives way. A crane that's busy finishes its order first.
- Tidying moves a top container that's due later than one under it, starting with the soonest one covered on each crane's side. It only moves it to where everything is due later than that one, and never into a handover bay.
- Tidying doesn't move a top container that's due soonest in its stack, even to get at one under it. With due times of 10, 90 and 10 from the ground up, the lower 10 stays covered.
- Tidying has no horizon. If every bay is a handover bay, nothing is tidied.

### Cancellations
- A request at either end can be canceled, whether its container is stacked or still waiting. The container is then like any other unrequested one. It stays where it has got to, even in a handover bay, and keeps its due time, its turn to be stacked and any place in a plan.
- Requesting it again makes a new request, behind all the work that's already waiting.
- No crane is newly sent to meet a handover unless the container is requested at its end.
- If a cancellation passes the oldest work's next lift to the other crane, the next lift that's ordered is for that work, whichever crane it falls to by then. A free crane starts nothing newer meanwhile, though it may give way or approach. That wait also ends if the work is done or canceled.
- A cancellation isn't real work. If nothing else is waiting, a quiet spell begins.
- It's refused if the container is unknown or unrequested, if a crane has the order to deliver it, or if a later one in its plan is requested. Once a delivery is reported as carried, the container has left, so it's unknown.
- So a ship's requests are canceled from the last one back. Otherwise a later one could never come out (rule 6), except out of order (rule 9).
- A canceled container that's still in a plan can be staged. Those after it can't be requested until it's requested again, or a new plan leaves it out.

### Plans
- A plan lists a ship's containers in loading order, each with a new due time that applies at once. They may be stacked or still waiting. Several ships can have plans.
- A ship's new plan replaces the unrequested part of its old one, and an empty list withdraws that part. Its requested containers keep their turns ahead of the new list, whatever the new due times are. Dropped containers become ordinary, and keep their latest due times.
- A container leaves its plan when it leaves the yard.
- A plan is refused if it lists a container that's unknown, already requested, in another ship's plan or listed twice, or if its due times don't strictly rise.
- A plan isn't real work. It requests nothing, and ends no quiet spell.
- A request for a planned container is refused at the land end, and while an earlier one in its plan is unrequested.
- A planned container's turn comes when every earlier one in its plan has left. Until then a requested one is uncovered and handed over as usual, but not delivered. Other ships' containers and unplanned ones may go out in between.
- Where it would have been delivered, it's dug aside if it covers an older request, by the crane that digs that request out, and stays requested. Otherwise it waits where it is, and so does any newer request under it, even a truck's. Newer work elsewhere may pass it.

### Staging
- In a quiet spell the land crane brings planned containers into the sea half, each in one lift.
- A planned container can be staged if it tops a stack outside the sea half, and a stack in the sea half has room and holds nothing due sooner. The place is chosen among those stacks as usual.
- Of those that can be staged, the one that's due latest goes first. Ties may go either way.
- While one can be staged, the land crane starts no tidying, and with both cranes at rest staging goes first. The sea crane gives way as usual, and may tidy meanwhile.
- As with tidying, a crane that's waiting for the track to stage doesn't approach its container meanwhile.
- Tidying is never ordered to take a planned container out of the sea half. It chooses among that half's stacks for such a container, and if none will do, goes on to other stacks. Digging may still use any harmless place.

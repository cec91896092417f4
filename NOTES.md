# Notes
README.md explains the words that these rules use.

## Rules that always hold
1. The track ranges granted to the two cranes keep the safety gap between them, and no order takes a crane outside its range.
2. Only a stack's top container is lifted.
3. No stack goes over its height limit.
4. No lift of any kind is ordered onto a requested container while a harmless place is available. A crane crosses the whole block, or waits for the other one, to use it.
5. No container is lost or duplicated, and one leaves only at the end where it was requested.
6. Every arrival is stacked and every requested container comes out. The oldest work gets done whatever else is requested, canceled or arrives meanwhile, and the cranes never wait for each other forever. This needs cranes that go on finishing orders, and don't break them all off.
7. The oldest work goes first, and ships don't outrank trucks. Older work is only passed over if its crane is busy, or if it's waiting for a harmless place or for its turn in a ship's plan.
8. Tidying and staging only start in a quiet spell. Left alone, they come to an end.
9. A ship gets its planned containers in its plan's order, whatever is reported meanwhile, and a truck never gets one.
10. A cancellation moves nothing, and every other request keeps its end and its age. Its container stays in the yard until it's requested again.
11. An order that has been given never changes, and a loaded crane finishes its lift. A crane that isn't yet loaded is recalled, and may break off or finish, exactly while one of these is true of the yard as it now is:
    - It's tidying or staging, or giving way for either, and work is waiting.
    - Its lift would bury a request, and there's a harmless place. Nothing else recalls a handover, even a canceled one.
    - Its lift is a dig that would bury a request, and nothing under the dug container is requested. A request for that container itself doesn't count.

    So a recall can end by itself. It can also come again and again for the same lift, since newer work can take the harmless place, and requests can be canceled and made again.

## Other rules
### Work
- Each end's arrivals are stacked in the order they came. A container can be requested while it's waiting, and is then stacked before it's fetched.
- A stack is as old as its oldest request. A requested container on top of that goes out first, even if it was requested later, unless its turn in a plan hasn't come. So deliveries aren't always in the order of their requests.
- A container is dug out by the crane whose half it's in. In a handover bay, it's dug out by the crane that will deliver it.
- A container in the far half is handed over if a handover bay has a harmless place. Otherwise the crane that delivers it fetches it.
- A crane starts no newer lift while the oldest work needs it next, or is in its half, even if the other crane is to fetch that container.
- If a cancellation passes the oldest work's next lift to the other crane, the next lift that's ordered is for that work, whichever crane it falls to by then. A free crane may still give way or approach. That wait also ends if the work is done or canceled.
- With no harmless place, only the oldest work may bury a request, and it buries the one that will be served last. Newer work that needs a place waits.
- A lift counts as made once it's reported as carried or finished. After a delivery, the container is then unknown and out of its plan, and its id can be used again.
- Only a plan changes a due time.

### Places and the track
- A place is chosen by its distance, with a penalty for covering a container that's due sooner, for the other crane's half, and most of all for a handover bay.
- If the bays outside the handover bays can't be shared evenly, the land half has one more.
- When both cranes are at rest and want the same track, the one with newer work or none gives way. A crane that's busy finishes its order first.
- A crane is only sent to meet a handover while the container is requested at its end. One that's waiting for the track to tidy or stage doesn't approach meanwhile.

### Loading
- A planned container's turn comes when every earlier one in its plan has left. Until then a requested one is uncovered and handed over as usual, but not delivered. Other ships' containers and unplanned ones may go out in between.
- Where it would have been delivered, it's dug aside if it covers an older request, by the crane that digs that request out, and stays requested. Otherwise it waits where it is, and so does any newer request under it, even a truck's. Newer work elsewhere may pass it.

### Staging
- A planned container, even a canceled one, can be staged if it tops a stack outside the sea half, and a stack in the sea half has room and holds nothing due sooner. It goes to one of those stacks in one lift.
- Of those that can be staged, the one that's due latest goes first. Ties may go either way.
- While one can be staged, the land crane starts no tidying, and with both cranes at rest staging goes first. The sea crane gives way for it, and may tidy meanwhile.

### Tidying
- Tidying moves a top container that's due later than one under it, starting with the soonest one covered on each crane's side, however far off that's due. It only moves it to where everything is due later than that one.
- It doesn't move a top container that's due soonest in its stack, even to get at one under it. With due times of 10, 90 and 10 from the ground up, the lower 10 stays covered.
- It never uses a handover bay as a place, so if every bay is one, nothing is tidied.
- For a planned container in the sea half, it chooses among that half's stacks, and if none will do, goes on to other containers. Digging may take such a container to any harmless place.

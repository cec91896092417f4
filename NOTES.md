# Notes

## Open questions about the spec
- **Can each crane reach every bay?** The spec doesn't say. We assume so: each transfer point is one safety gap beyond the end of the block, so a crane that stands at its own is out of the other's way. A yard with less room than that can't be described.
- **Do ships come before trucks?** The spec doesn't say. Neither does here: the work that was reported first goes first, so that nobody waits forever.
- **Is it a quiet spell when only one crane has nothing to do?** We say no. It's quiet when no arrival and no pickup is waiting at either end.

## Rules that always hold
1. The track ranges granted to the two cranes keep the safety gap between them, and no order takes a crane outside its range.
2. Only a stack's top container is lifted.
3. No stack goes over its height limit.
4. Digging never buries another requested container when a harmless place is available.
5. No container is lost or duplicated, and one leaves only at the end where it was requested.
6. Every arrival is stacked and every requested container comes out. The cranes never wait for each other forever.
7. Tidying never starts while real work is waiting, and gives way when some arrives.

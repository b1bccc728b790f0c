# Reviews

## 2027-01-07, of 5069184
**No bug found.**

### What I tried
All of it was on the built server.
- I wrote a model from NOTES.md, and compared it on 23,000 random ships, over all three moons. Each plan's outcomes, parking and edit agreed. Each "To fly it" line was pasted, and ended with the plan's figure and cause.
- On those ships I typed 565,000 random steps and lists, with parking and docking anywhere. What was accepted, the step that a refusal names, the burn that ends a line, the attached mass and the debriefing's figure all agreed with the model. Each accepted list matched its steps typed one to a line on a second connection.
- Odd lines: huge, signed and zero numbers, empty pieces, tabs, stray control bytes, and lines of 4,095 characters to 10 MB, cut just before their ends, with and without `\r`.
- Ships of about 200 parts, in 12 to 188 stages. The slowest plan took 27 ms.
- 50 callers building and planning at once, 3,000 commands in one write and then a half close, and a shutdown in the middle of a list, which gave the ship back.

I didn't try the hour of silence or a full server, which have tests.

### For the owner to decide
The program does both of these as README.md and NOTES.md say, but they could mislead a designer.

1. **Should a refused list say that none of its steps was made?** The reply reads as if the earlier steps stood.
   - Type `add roc tower tower separator heron heron silo silo separator moth barrel barrel separator finch barrel capsule`, then `mission pip, liftoff, drop, burn, drop, burn, transfer`. Now `park below 4, liftoff` is refused with "That was step 2 of 2." If she corrects just that step and types `land`, it's accepted, and lands the mother ship that she thinks is parked. Only starting the mission again undoes that.
   - The refusal can also be untrue of her ship. After `add condor silo silo silo separator heron barrel barrel barrel separator wren drum pod`, the line `mission pip, liftoff, drop, burn, transfer, drop, burn, land, liftoff, transfer, land, land` gets "Refused: the crew is home, so this mission is over.", while she's still in the workshop.
2. **Should a plan try more ways, or say in its reply that it doesn't?** It can call a ship short that can get home, and only README.md warns of that.
   - For `add condor silo silo silo separator barrel moth barrel barrel separator wren drum pod separator flask capsule`, `plan luma` says "With 'park above 3' at Luma: 637 m/s short.", and its best edit is still 157 m/s short. Its own commands without the `dock`, and with a last `land`, end in "It worked!", with the capsule left in Luma's orbit.
   - It's rare. In my model, of 25,303 random ships that a plan calls short, 29 get home by leaving the parked half behind, and 261 by parking in home orbit.

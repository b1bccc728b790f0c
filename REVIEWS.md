# Reviews
All of the questions below have been settled. NOTES.md has the rules as they are now.

## 2027-01-07, of 5069184
**No bug found.**

### What I tried
All of it was on the built server.
- I wrote a model from NOTES.md, and compared it on 23,000 random ships, over all three moons. Each plan's outcomes, parking and edit agreed. Each "To fly it" line was pasted, and ended with the plan's figure and cause.
- On those ships I typed 565,000 random steps and lists, with parking and docking anywhere. What was accepted, the step that a refusal names, the burn that ends a line, the attached mass and the debriefing's figure all agreed with the model. Each accepted list matched its steps typed one to a line on a second connection.
- Odd lines: huge, signed and zero numbers, empty pieces, tabs, stray control bytes, and lines of 4,095 characters to 10 MB, cut just before their ends, with and without `\r`.
- Ships of about 200 parts, in 12 to 188 stages. The slowest plan took 27 ms.
- 50 callers building and planning at once, 3,000 commands in one write and then a half close, and a shutdown in the middle of a list, which gave the ship back.

I didn't try the hour of silence or a full server, which have tests.

### For the owner to decide
The program does both of these as README.md and NOTES.md say, but they could mislead a designer.

1. **Should a refused list say that none of its steps was made?** The reply reads as if the earlier steps stood.
   - Type `add roc tower tower separator heron heron silo silo separator moth barrel barrel separator finch barrel capsule`, then `mission pip, liftoff, drop, burn, drop, burn, transfer`. Now `park below 4, liftoff` is refused with "That was step 2 of 2." If she corrects just that step and types `land`, it's accepted, and lands the mother ship that she thinks is parked. Only starting the mission again undoes that.
   - The refusal can also be untrue of her ship. After `add condor silo silo silo separator heron barrel barrel barrel separator wren drum pod`, the line `mission pip, liftoff, drop, burn, transfer, drop, burn, land, liftoff, transfer, land, land` gets "Refused: the crew is home, so this mission is over.", while she's still in the workshop.
2. **Should a plan try more ways, or say in its reply that it doesn't?** It can call a ship short that can get home, and only README.md warns of that.
   - For `add condor silo silo silo separator barrel moth barrel barrel separator wren drum pod separator flask capsule`, `plan luma` says "With 'park above 3' at Luma: 637 m/s short.", and its best edit is still 157 m/s short. Its own commands without the `dock`, and with a last `land`, end in "It worked!", with the capsule left in Luma's orbit.
   - It's rare. In my model, of 25,303 random ships that a plan calls short, 29 get home by leaving the parked half behind, and 261 by parking in home orbit.

## 2027-01-07, of 963e9d6
**No bug found.** This one looked where the review above didn't.

### What I tried
All of it was on the built server.
- A second model, with 40-digit logarithms, agreed on 1.1 million debriefings of 137,000 random ships. I compared the whole verdict (its heading, its cause, the stage that it names, and turning back), both tables, the advice in the middle of a maneuver, and the workshop's table of stages.
- For 2,754 plans that said "Adding or removing one tank or engine wouldn't help.", I added every tank and engine to every stage, even where a plan doesn't. None helped.
- Missions of over 80 burns, and a ship of 165 stages that was parked in all four places.
- A real hour of silence: in the workshop, in a mission, and partway through a short line and an overlong one. Each got her ship back. A line that took 61 minutes to type was accepted.
- A full server, with designers who were idle or partway through a line for up to 70 seconds. No one lost a ship. A caller who hasn't finished a first line in 5 seconds does lose her place to a newcomer, and is told that the server is full.
- SIGTERM and Ctrl-C with 5,000 callers, who all got their ships back. So did 200 who had each just asked for a plan.
- 200,000 commands on one connection, with no growth in memory. 600 plans in one write delayed another caller by 16 ms. First lines that resemble HTTP, such as `DELETE 3`, get the usual refusal.

### For the owner to decide
The two questions above are still open. None of these breaks a rule of a mission, but each could mislead a designer.

1. **Should the reply mention `dock` when the ship gets back to its parked half?** Doing what the reply says can lose the mission, and the design is then blamed.
   - Type `add roc tower tower separator heron heron silo silo separator moth barrel barrel separator finch barrel capsule`, then `mission luma, liftoff, drop, burn, drop, burn, transfer, park below 4, land, liftoff`. The reply ends in "Next is 'transfer', which takes 850 m/s.", and `debrief` says "Nothing has fallen short." Neither says that she has to dock first.
   - `burn`, which starts that transfer, leaves the mother ship for good. `debrief` now says "The design fell short.", by 894 m/s, of a design whose plan gets home with 845 m/s to spare.
2. **Should the cause say when the trouble isn't a lack of fuel?** Two beginner's mistakes both get "The engines have no fuel for the last 9,400 m/s of the liftoff from home.", with their tanks full.
   - `add silo pod` has no engine. Its plan does suggest one.
   - `add pod separator heron barrel` is stacked upside down, so its engine can never be lowest. Its plan only adds that one tank or engine wouldn't help.
3. **Should plans and debriefings try dropping a spent lander before docking?** It's a third kind of way for question 2 of the review above, and it's rare: 15 of 441,000 random ships that a plan calls short.
   - For `add roc tower tower separator heron heron silo silo separator finch barrel flask separator drum flask wren separator pod`, `plan luma` says 28 m/s short, and so does `debrief` on getting back to Luma's orbit. From there, `drop, dock, transfer, land` ends in "It worked!"

NOTES.md says that a shutdown gives the ship back. It doesn't for a caller whose queued commands outlast the server library's time for stopping. With 600 plans of a 199-part ship queued (7 seconds of work), that connection was reset, and the 50 idle callers beside it got their ships. Only a script would send that.

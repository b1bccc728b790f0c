# Notes

## Open questions
None.

## Rules that must always hold
1. No mass appears or vanishes. What's attached, parked, dropped and burned always adds up to the launch mass.
2. An engine never draws fuel across a separator.
3. My ship doesn't lift off unless its thrust exceeds its weight on the world where it stands.
4. No part is added to my ship during a mission, or taken out of its design.
5. I never get more speed from my fuel than the rocket equation gives.
6. I can only rejoin a lander at the place where I left it.
7. A command that's refused changes nothing, and nor does asking for a plan.
8. A list of steps leaves my ship just as typing them one to a line would, unless any step is refused, and then none is made.
9. If I fly on stage by stage, and dock just when a reply tells me to, I get just as far as the debriefing said: home, or short by just its figure.
10. I'm never told "Nothing has fallen short" unless my ship has landed on its moon, or will by flying on.
11. The cause that I'm given for a shortfall is true of my ship where that flight stops.
12. If I type a plan's commands, one to a line or pasted as one, none is refused, and I end just as it said: home from a landing on the moon, or short by just that figure. If I make its edit instead, my next plan's best way has just the outcome that it promised.
13. A plan never says that my best way falls short if one of the ways that it tries gets home.
14. If I'm reading my replies, a shutdown gives my ship back, however many commands I have waiting.

## Other rules
These are the ones that neither SPEC.md nor README.md gives.

### Missions
- A separator belongs to the stage below it, and falls away with that stage. Stages keep their numbers all through a mission.
- `mission`, `drop` and `park` are refused if the ship would be flown without a cabin.
- A maneuver costs the same speed change whatever the ship's thrust.
- Thrust also has to exceed weight for a stage that's lit in the first third of a liftoff, or in a landing on a moon. Landing at home needs no particular thrust, since air and parachutes do most of the braking.
- Fuel is burned in whole kilograms, rounded up, and a stage that runs dry is credited with whole m/s, rounded down. A speed that's less than a billionth of a m/s over a whole number counts as under it.
- A maneuver that's unfinished has to be finished before another one, and before `park` or `dock`. Stages can be dropped meanwhile.
- A ship may turn back from either orbit, and may land on its moon more than once. Once it lands at home, it can't fly, park or dock again in that mission.
- Stages can be parked in several places at once. Docking puts them back in the design's order, and costs no fuel.

### Looking ahead, in a debriefing or a plan
- Flying stage by stage means burning each stage dry and dropping it. A stage that's too weak to land on the moon is dropped too, but one that's too weak for a liftoff ends the flight.
- A stage that's too weak to land is only named as the cause when no stage above it gets the ship any farther, by 1 m/s or more. If that's true of several, it's the lowest.
- Unless a stage is too weak, the cause is the first of these that fits. The design has no engine at all: "The ship has no engine." No attached stage has fuel where that flight stops: "The engines have no fuel for ...". The lowest attached stage with fuel there has no engine: "Stage 2 has fuel but no engine for ...". It has one: "Stage 2 is above the cabin, so it can't fire for ...".

### Debriefings and advice
- The debriefing only says outright that the design fell short once the ship is stranded: no stage that's attached, or parked where the ship is, could fire even by itself. Until then it says what will happen if she flies on and parks nothing more.
- A ship has turned back if it has never landed on its moon in this mission, and the last maneuver that it began is the transfer home or the landing at home. If it isn't home yet and can get there, the verdict is "The ship can get home, but it turned back without landing on Luma.", with its moon's name.
- "Type 'dock' first." isn't said in a tie, and all ways that get home are equally far. It follows "Next is ..." on the same line, wherever that appears, and is the debriefing's last line.
- In the middle of a maneuver, the advice is what flying stage by stage does next: the drops and the burn, or `debrief` if the ship can go no farther.

### Plans
- `plan MOON` is refused whenever `mission MOON` would be. Any ship gets its plan within two seconds.
- Each way starts on the pad with full tanks. Its outcome is "825 m/s short.", with what the rest of the trip takes, or "home with 68 m/s to spare."
- What's to spare is what the ship could still get, once home, by burning each attached stage dry and dropping it, from the lowest up to the highest that has a cabin, whatever the thrust. Each stage's share is rounded down. It may be 0.
- The best way gets home with the most to spare or, if none gets home, is the least short. Ties go to parking nothing, then the lowest stage number, then `above`.
- A plan's lines come in this order, where they apply: the outcome of parking nothing; that of the best way, if it parks; the debriefing's line for the cause, if the best way falls short; the warning of other ways; the best way's commands; and the edit.
- A plan's commands run from `mission` to the last burn. A maneuver is begun by its name and carried on by `burn`. A stage is only dropped when it can't make the next burn, and a `park` or `dock` comes before that drop.
- A plan that falls short tries each of these edits that the workshop would accept, one at a time: any engine at the bottom of any stage, any tank just above a stage's highest engine, and removing any one tank or engine.
- It names the edit whose best way is least short, where any that gets home counts as 0. Ties go to the lightest ship at launch, then the lowest slot. If none leaves the ship less short than it is, the line is "Adding or removing one tank or engine wouldn't help."

### Lists of steps
- Any line with a comma is a list. Each step is written as it would be alone, and only the first may be `mission MOON`.
- Each step gets one line of the reply: the step as it was typed, in lower case with single spaces, then ": ", then the first line of the reply that it would get alone. The rest of the last step's reply follows.
- A list is refused at the first step that can't be made. The whole reply is that step's usual refusal, and a line such as "That was step 2 of 3, so none of the steps was made." The refusal speaks of the ship as the earlier steps would have left it.
- If any piece of a list isn't a step, even an empty one, no step is tried. The refusal is "commas can only join a mission's steps, as in 'drop, burn'.", and its second line counts to the first such piece.

### Lines and connections
- Capitals, extra spaces and blank lines don't matter. A line that isn't a command is refused, and the connection stays open. A last line with no newline is ignored.
- A ship has 200 parts at most, and a line has 4,096 characters of plain ASCII at most. A line that's too long, or isn't plain text, is refused for that alone, even if it's a list.
- A caller who finds the server full is hung up on, once she has been told so. The others keep their ships.
- The server hangs up after an hour of silence. It first sends the line that builds the ship again, as in a shutdown, even in the middle of a line of any length.
- In a shutdown, the commands that were carried out get whole replies, and the ship that's given back is as they left it.
- A caller's commands wait while she's far behind in reading their replies. If she never reads them, she's cut off, which can take a quarter of an hour.

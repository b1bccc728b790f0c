# Rocket Staging Notebook
Could your spaceship reach a moon and come home? This is a TCP server where you stack a ship from a made-up catalog, then walk it through a mission's burns to learn where the fuel runs out. You design and plan in the workshop, and you fly in a mission.

## Starting and stopping
Build the server and start it:

    stet build
    tmp/main --listen 127.0.0.1:9000

Then, in another terminal, run `nc 127.0.0.1 9000`. Each connection has a notebook of its own. Nothing is saved, so `quit`, and `show` in the workshop, give you a line that builds your ship again.

Stop the server with Ctrl-C or SIGTERM. Those are the ways that give ships back: commands that are still waiting aren't carried out, and each designer who is reading her replies gets that line. Closing the server's terminal (SIGHUP) ends it at once, with no farewell.

The examples below are one session, so type them in order. You type what follows `workshop> ` or `mission> `, and `...` stands for the start of a long reply.

## Designing a ship
`catalog` lists the cabins, tanks and engines, and `add` stacks them from the ground up. A separator ends a stage, and stages are numbered from the ground up too. A stage's engines burn together and share its tanks. This ship has three stages, each with one engine, and its crew rides in the pod on top.

    workshop> add condor silo silo separator
    4 parts in 1 stage, 123,600 kg.
    workshop> add heron barrel barrel separator
    8 parts in 2 stages, 151,500 kg.
    workshop> add wren drum pod
    11 parts in 3 stages, 155,460 kg.
    workshop> show
    11      /o\      pod           900 kg
    10     |:::|     drum        3,000 kg
     9       A       wren           60 kg
     8    =======    separator     100 kg
     7    |:::::|    barrel     13,000 kg
     6    |:::::|    barrel     13,000 kg
     5     /^^^\     heron       1,800 kg
     4    =======    separator     100 kg
     3   |:::::::|   silo       60,000 kg
     2   |:::::::|   silo       60,000 kg
     1    /^^^^^\    condor      3,500 kg

    stage  mass to push        fuel       thrust  speed change
        3      3,960 kg    2,750 kg     16,000 N     3,675 m/s
        2     31,860 kg   24,000 kg    600,000 N     5,878 m/s
        1    155,460 kg  112,000 kg  2,400,000 N     3,823 m/s

    11 parts in 3 stages, 155,460 kg.
    To build it again: add condor silo silo separator heron barrel barrel separator wren drum pod

The numbers beside the picture are slots, which `insert` and `remove` use. A stage's speed change is how much it can speed up itself and all that's above it.

## Planning a trip
There are three moons. Pip is the easiest, Luma is harder, and Gorm is harder still. `moons` lists the speed change that each maneuver of a trip takes. `plan MOON` says how to fly your ship there and back, and changes nothing.

    workshop> plan pip
    Parking nothing: 825 m/s short.
    The engines have no fuel for the last 325 m/s of the liftoff from Pip.
    Other ways, such as parking in home orbit or not docking, weren't tried.
    To fly it: mission pip, liftoff, drop, burn, transfer, drop, burn, land, liftoff
    After 'insert 2 silo': 113 m/s short.

This ship won't get home. The plan says how short it falls and why, and which one tank or engine it would help most to add or remove. It only looks for that edit if the ship has 12 stages or fewer. "Parking nothing" means that no stage is left waiting in orbit. A later example leaves one there.

## Flying a mission
Fly the ship anyway, to see where its fuel goes. Only the lowest attached stage fires. When it runs dry, `drop` lets go of it, and `burn` carries on with the next one.

    workshop> mission pip
    Mission to Pip. The round trip takes 14,200 m/s.
    The ship is on the ground at home. Next is 'liftoff', which takes 9,400 m/s.
    mission> liftoff
    Stage 1 burned 112,000 kg for 3,823 m/s, and is dry.
    The liftoff from home has 5,577 m/s to go. Type 'drop', then 'burn'.

You can join a mission's steps with commas. If one of them can't be made, you're told why and which one it was. The whole list is then refused, so none of its steps is made, not even the earlier ones.

    mission> drop, burn
    drop: Dropped stage 1. The ship is now 31,860 kg, with stage 2 lowest.
    burn: Stage 2 burned 23,416 kg for 5,577 m/s, and has 584 kg left.
    The ship is in home orbit. Next is 'transfer', which takes 3,400 m/s.
    mission> transfer, drop, burn, land, liftoff
    transfer: Stage 2 burned 584 kg for 301 m/s, and is dry.
    drop: Dropped stage 2. The ship is now 3,960 kg, with stage 3 lowest.
    burn: Stage 3 burned 2,503 kg for 3,099 m/s, and has 247 kg left.
    land: Stage 3 burned 197 kg for 450 m/s, and has 50 kg left.
    liftoff: Stage 3 burned 50 kg for 125 m/s, and is dry.
    The liftoff from Pip has 325 m/s to go. Type 'debrief'.

`debrief` lists each burn and what each stage supplied, and says where the design fell short. Earlier in a mission, it says what will happen if you fly on.

    mission> debrief
    ...
    stage    supplied  fuel left  where
        3   3,674 m/s       0 kg  attached
        2   5,878 m/s       0 kg  dropped
        1   3,823 m/s       0 kg  dropped
      all  13,375 m/s

    1,210 attached + 0 parked + 15,500 dropped + 138,750 burned = 155,460 kg

    The design fell short.
    The engines have no fuel for the last 325 m/s of the liftoff from Pip.
    From there, the rest of the trip takes 825 m/s.

## Improving the ship
`workshop` ends the mission, and gives your design back with full tanks. Make the edit that the plan named, and plan again, until the ship gets home.

    mission> workshop
    Back in the workshop, with the ship as you designed it.
    11 parts in 3 stages, 155,460 kg.
    workshop> insert 2 silo
    12 parts in 3 stages, 215,460 kg.
    workshop> plan pip
    ...
    After 'insert 1 heron': home with 68 m/s to spare.
    workshop> insert 1 heron
    13 parts in 3 stages, 217,260 kg.
    workshop> plan pip
    Parking nothing: home with 68 m/s to spare.
    To fly it: mission pip, liftoff, drop, burn, transfer, drop, burn, land, liftoff, transfer, land

You can paste whatever follows "To fly it: " as one line.

    workshop> mission pip, liftoff, drop, burn, transfer, drop, burn, land, liftoff, transfer, land
    ...
    The crew is home. Type 'debrief'.
    mission> debrief
    ...
    It worked! The ship landed on Pip and came home.

## Leaving a lander and rejoining it
Landing the fuel for the trip home, and lifting it off again, is costly. So you can split a ship with `park`, which leaves the stages on one side of a stage where the ship is. Either half can wait while you fly the other. In this new ship, stage 4 is a lander, and stage 3 is a tug that's meant to wait in Luma's orbit.

    mission> workshop
    Back in the workshop, with the ship as you designed it.
    13 parts in 3 stages, 217,260 kg.
    workshop> clear
    The workshop is empty. Stack from the ground up, as in 'add heron barrel pod'.
    workshop> add roc tower tower separator heron heron silo silo separator
    9 parts in 2 stages, 632,800 kg.
    workshop> add moth barrel barrel separator finch barrel capsule
    16 parts in 4 stages, 677,650 kg.
    workshop> plan luma
    Parking nothing: 894 m/s short.
    With 'park below 4' at Luma: home with 845 m/s to spare.
    To fly it: mission luma, liftoff, drop, burn, drop, burn, transfer, park below 4, land, liftoff, dock, transfer, land
    workshop> mission luma, liftoff, drop, burn, drop, burn, transfer
    ...
    The ship is in orbit around Luma. Next is 'land', which takes 1,900 m/s.
    mission> park below 4
    Parked the stages below stage 4. The ship is now 17,250 kg, with stage 4 lowest.
    mission> land, liftoff
    land: Stage 4 burned 7,724 kg for 1,900 m/s, and has 4,276 kg left.
    liftoff: Stage 4 burned 4,183 kg for 1,850 m/s, and has 93 kg left.
    The ship is in orbit around Luma. Next is 'transfer', which takes 850 m/s. Type 'dock' first.

The lander is back beside the tug, with too little fuel to get home alone. You're told "Type 'dock' first." whenever docking there and then gets the ship farther.

    mission> dock
    Docked. The ship is now 11,117 kg, with stage 3 lowest.
    mission> transfer, land
    ...
    The crew is home. Type 'debrief'.
    mission> debrief
    ...
    It worked! The ship landed on Luma and came home.
    mission> quit
    To build your ship again: add roc tower tower separator heron heron silo silo separator moth barrel barrel separator finch barrel capsule
    Goodbye.

## Which ways are tried
A plan flies copies of your ship in these ways, stage by stage, and gives the commands for the best:
- One way parks nothing.
- Each other way parks once, on arriving in the moon's orbit, and always docks on getting back there. Every `park above` and `park below` that would be accepted on arrival is tried.

No other ways are tried. So a ship that's told it falls short might still get home by parking somewhere else, dropping a stage early or leaving its parked half behind. The plan says so if the ship has two stages or more, and falls short after reaching home orbit.

A debriefing looks ahead by flying copies too. It tries both docking and not docking wherever it passes stages that you've parked, but it parks nothing more. So a ship that has to leave half of itself in orbit is told that it "will fall short" until you've parked that half.

## Commands
| Mode | Command | What it does |
|-|-|-|
| Workshop | `add PART...` | Stacks parts on top, lowest first |
| | `insert SLOT PART...`, `remove SLOT`, `clear` | Edits the stack. `show` numbers the slots |
| | `plan MOON` | Says how to fly there and back, what's to spare or missing, and what would help |
| | `mission MOON` | Takes the ship to the launch pad |
| Mission | `liftoff`, `transfer`, `land` | Fires the lowest stage until the maneuver is done or the stage is dry |
| | `burn` | Carries on with a maneuver, or starts the round trip's next one |
| | `drop` | Lets go of the lowest stage for good |
| | `park above STAGE`, `park below STAGE` | Leaves the stages on that side where the ship is, such as a lander or its mother ship |
| | `dock` | Rejoins the stages that are parked where the ship is |
| | `debrief` | Shows what each stage supplied, and where the design fell short or will |
| | `workshop` | Ends the mission, and gives the design back with full tanks |
| Either | `STEP, STEP...` | Makes several steps in order. A step is a maneuver, `burn`, `drop`, `park` or `dock`, and in the workshop the first is `mission MOON` |
| | `show`, `catalog`, `moons`, `help`, `quit` | |

A request is one line. The greeting and each reply end with the prompt `workshop> ` or `mission> `, with no newline, and a refusal begins with `Refused: `. NOTES.md has the finer rules.

## What's proved
The proofs are about the state of the notebook and the mission, and take the catalog's and the moons' numbers as given. They don't rule out a panic, which would end that one connection and lose its ship.

In a mission:
- Attached, parked, dropped and burned mass always add up to the launch mass, which is the mass of the design's parts.
- An engine never draws fuel across a separator. A burn takes fuel only from the lowest attached stage, which has to have an engine of its own.
- A ship whose lowest stage has fuel lifts off, from the pad or from a moon, exactly when that stage's thrust exceeds the ship's weight there. Nothing else gets it off the ground.
- No command changes the design or a stage's parts, or undoes a burn, until the mission ends.
- A burn gives no more speed than the program's own rocket equation says. Its exhaust speed is exactly the engines' thrust over their fuel flow, and is never more than the best engine's.
- The ship gets just as far as its burns take it. Each maneuver starts where the last one ended, and is finished when its burns add up to its cost, and not before. A burn only stops short if its stage is dry.
- A `park` that's accepted leaves exactly the attached stages on that side, where the ship is.
- Docking brings back exactly the stages that were parked at that place, with the fuel that they had, and is never refused there until the crew is home. Nothing else brings a stage back, and a dropped one stays dropped.
- The ship that you fly always has a cabin.
- Once the program counts a ship as stranded, nothing moves it again.

For commands:
- A command that the notebook refuses changes nothing, even a list that's refused partway. Nor does asking for a plan.
- A list of steps is accepted exactly when each of them would be, one to a line, and then leaves the notebook just as they would.

For the ways that a debriefing or a plan tries:
- A way only counts as getting home if its copy has flown there, under the rules above. That copy has landed on the moon too, unless your ship has already turned back.
- A way that falls short reports just the maneuver where its copy stopped, and what was left of it.
- Each of these four causes is only given if it's true of that copy: the design has no engine; no attached stage has fuel; the lowest one that has fuel has no engine; or that stage has one, but is above every attached cabin.
- A debriefing's search for a shortfall can't loop forever. It only finds one if none of its ways gets home, and then reports the one with the least left to go.
- A plan's best way is at least as good as parking nothing, and as each parking in the moon's orbit that it flew. So it never falls short if one of those gets home.
- The edit that a plan names leaves the ship less short, with just the outcome of the edited ship's best way. No other edit that it tried leaves the ship less short. If it finds none, none of those that it tried helps.

## What's only tested
Everything else is only tested: by examples, by flying random ships beside a separate model of the rules, by doing what the replies say to see that it comes true, and by trying the built server at its limits.

For every command, even where its rule is proved:
- The line that you type is read correctly, and the action that it names is the one that's taken.
- The reply's words and figures match what the program worked out.
- A line that isn't a command changes nothing, and a refused list names the right step.

In the workshop and in a mission:
- The program's rocket equation, a logarithm in floating point, is the real one. So each burn's fuel and speed are right, and so are the workshop's figures.
- A burn other than a liftoff from the ground, a `drop` and a `park` are each allowed just when they should be.
- The right ships count as stranded or as having turned back, and only a stranded one is told "The design fell short."
- The advice on what to type next is right, including when to dock.

In a debriefing or a plan:
- The right dockings, parkings and edits are tried, each copy is flown as described, and ties are settled as NOTES.md says.
- The right stage is named as too weak, and the right cause comes first if two are true.
- The rest of the trip, and what's to spare, are added up correctly.
- A plan warns of other ways just when it should, and the commands after "To fly it: " end as it said.
- The hardest ships that we know of get their plans within two seconds.

On a connection:
- Callers who type at the same time keep their own ships, and one who finds the server full is told so.
- Your ship is given back after an hour of silence, and in a shutdown, even if you're partway through a line, have commands waiting or are reading slowly.

## What's checked as the program runs
The limits on a ship's parts and a line's length are checked on every call, and so are the rocket equation's inputs. Every plan also flies its best way again as it lists the commands, and checks that no step is refused and that each burn is the same.

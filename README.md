# Rocket Staging Notebook
Could your spaceship reach a moon and come home? This is a TCP server where you stack a ship from a made-up catalog, then walk it through a mission's burns to learn where the fuel runs out.

    stet build
    tmp/main --listen 127.0.0.1:9000

Then, in another terminal, run `nc 127.0.0.1 9000`. Each connection has a notebook of its own. Nothing is saved, so `quit`, and `show` in the workshop, give you a line that builds your ship again.

Stop the server with Ctrl-C or SIGTERM. Those are the ways that give ships back: commands that are still waiting aren't carried out, and each designer who is reading her replies gets that line. Closing the server's terminal (SIGHUP) ends it with no farewell.

## A first flight
Type these lines. Parts are stacked from the ground up, and a separator ends a stage.

    add condor silo silo separator
    add heron barrel barrel separator
    add wren drum pod
    show
    mission pip
    liftoff
    drop
    burn
    transfer
    drop
    burn
    land
    liftoff
    debrief

The debriefing lists each burn, and ends like this:

    stage    supplied  fuel left  where
        3   3,674 m/s       0 kg  attached
        2   5,878 m/s       0 kg  dropped
        1   3,823 m/s       0 kg  dropped
      all  13,375 m/s

    1,210 attached + 0 parked + 15,500 dropped + 138,750 burned = 155,460 kg

    The design fell short.
    The engines have no fuel for the last 325 m/s of the liftoff from Pip.
    From there, the rest of the trip takes 825 m/s.

Type `workshop`, `insert 7 barrel` and `insert 2 silo`, and that ship can make it. Luma is harder, and Gorm is harder still.

If you park some stages, you're told "Type 'dock' first." whenever docking with them there and then gets the ship farther.

## Planning a trip
In the workshop, `plan MOON` says how to fly your ship there and back, and changes nothing. For the ship that you first typed, `plan pip` says:

    Parking nothing: 825 m/s short.
    The engines have no fuel for the last 325 m/s of the liftoff from Pip.
    Other ways, such as parking in home orbit or not docking, weren't tried.
    To fly it: mission pip, liftoff, drop, burn, transfer, drop, burn, land, liftoff
    After 'insert 2 silo': 113 m/s short.

A ship that gets home is told what it has to spare. One that falls short, and has 12 stages or fewer, is told which one tank or engine it would help most to add or remove.

A plan flies these ways, stage by stage, and gives the commands for the best:
- One way parks nothing.
- Each other way parks once, on arriving in the moon's orbit, and always docks on getting back there. Every `park above` and `park below` that would be accepted on arrival is tried.

No other ways are tried. So a ship that's told it falls short might still get home by parking somewhere else, dropping a stage early or leaving its parked half behind. The plan says so if the ship has two stages or more, and falls short after reaching home orbit.

## Several steps at once
Join a mission's steps with commas, as in `drop, burn`. The first may be `mission MOON`, so you can paste whatever follows "To fly it: " in a plan. Each step gets one line of the reply. After `mission pip` and `liftoff` with the ship that you first typed, `drop, burn` says:

    drop: Dropped stage 1. The ship is now 31,860 kg, with stage 2 lowest.
    burn: Stage 2 burned 23,416 kg for 5,577 m/s, and has 584 kg left.
    The ship is in home orbit. Next is 'transfer', which takes 3,400 m/s.

If a step can't be made, you're told why and which one it was. The whole list is then refused, so none of its steps is made, not even the earlier ones.

## Commands
| Mode | Command | What it does |
|-|-|-|
| Workshop | `add PART...` | Stacks parts on top, lowest first |
| | `insert SLOT PART...`, `remove SLOT`, `clear` | Edits the stack. `show` numbers the slots |
| | `plan MOON` | Says how to fly there and back, what's to spare or missing, and what would help |
| | `mission MOON` | Takes the ship to the launch pad |
| Mission | `liftoff`, `transfer`, `land` | Fires the lowest stage until the maneuver is done or the stage is dry |
| | `burn` | Carries on with a maneuver, or starts the round trip's next one |
| | `drop` | Lets go of the lowest stage for good |
| | `park above STAGE`, `park below STAGE` | Leaves the stages on that side where the ship is, such as a lander or its mother ship |
| | `dock` | Rejoins the stages that are parked where the ship is |
| | `debrief` | Shows what each stage supplied, and where the design fell short or will |
| | `workshop` | Ends the mission, and gives the design back with full tanks |
| Either | `STEP, STEP...` | Makes several steps in order. A step is a maneuver, `burn`, `drop`, `park` or `dock`, and in the workshop the first is `mission MOON` |
| | `show`, `catalog`, `moons`, `help`, `quit` | |

A request is one line. The greeting and each reply end with the prompt `workshop> ` or `mission> `, with no newline, and a refusal begins with `Refused: `. NOTES.md has the finer rules.

## What's proved
The proofs are about the state of the notebook and the mission, and take the catalog's and the moons' numbers as given. They don't rule out a panic, which would end that one connection and lose its ship. For every rule below, three jobs are only tested: reading the line that you type, choosing the action that it names, and writing the reply.

In a mission:
- Attached, parked, dropped and burned mass always add up to the launch mass, which is the mass of the design's parts.
- An engine never draws fuel across a separator. A burn takes fuel only from the lowest attached stage, which has to have an engine of its own.
- A ship whose lowest stage has fuel lifts off, from the pad or from a moon, exactly when that stage's thrust exceeds the ship's weight there. Nothing else gets it off the ground. When any other burn is allowed is only tested.
- No command changes the design or a stage's parts, or undoes a burn, until the mission ends.
- A burn gives no more speed than the program's rocket equation says. Its exhaust speed is exactly the engines' thrust over their fuel flow, and is never more than the best engine's. The equation itself, a logarithm in floating point, is only tested.
- The ship gets just as far as its burns take it. Each maneuver starts where the last one ended, and is finished when its burns add up to its cost, and not before. A burn only stops short if its stage is dry.
- Parking leaves exactly the attached stages on that side, where the ship is. When `park` and `drop` are allowed is only tested.
- Docking brings back exactly the stages that were parked at that place, with the fuel that they had, and is never refused there until the crew is home. Nothing else brings a stage back, and a dropped one stays dropped.
- The ship that you fly always has a cabin.
- Once a ship counts as stranded, nothing moves it again. Which ships count, and that only they are told "The design fell short", are only tested.

For commands:
- A command that's refused changes nothing, even a list that's refused partway. Nor does asking for a plan.
- A list is accepted exactly when each of its steps would be, one to a line, and then leaves the notebook just as they would. Which step a refusal names is only tested.

To look ahead, a debriefing or a plan flies copies of your ship in several ways, under the rules above. These rules are about the ways that it tries, and a way that it doesn't try may do better:
- A way only counts as getting home if its copy has flown there. That copy has landed on the moon too, unless your ship has already turned back.
- A way that falls short reports just the maneuver where its copy stopped, and what was left of it.
- Unless it names a stage as too weak, the cause that it gives is true of that copy: the design has no engine, or no attached stage has fuel, or the lowest one that has fuel has no engine, or has one but is above every attached cabin.
- The debriefing's look ahead can't loop forever. It only finds a shortfall if none of its ways gets home, and then reports the one with the least left to go.
- A plan's best way is at least as good as parking nothing, and as each parking in the moon's orbit that it flew. So it never falls short if one of those gets home.
- The edit that a plan names leaves the ship less short, with just the outcome of the edited ship's best way. No other edit that it tried leaves the ship less short. If it finds none, none of those that it tried helps.

The rest of looking ahead is only tested: which parkings and edits are tried, how each copy is flown, which stage is named as too weak, which cause comes first if two are true, when to say "Type 'dock' first." or that other ways weren't tried, adding on the rest of the trip, what's to spare, ties, and the commands after "To fly it: ".

## What's only tested
Random missions, and generated ships, are typed into a notebook beside a plain model of the rules. That covers:
- that each command does what it names, and which maneuver `burn` stands for
- the fuel and speed of each burn, and the workshop's figures for each stage
- the thrust needed after leaving the ground, and when `drop` and `park` are allowed
- where the replies say that the ship and each stage are, and what they say to type next, including when to dock
- what the debriefing says each stage supplied, and its whole verdict, including the forecast, which stage it names, and when a ship counts as stranded or as having turned back

The same missions hold the replies to their word, with no model: what they say to type is accepted, flying on or docking never gets a ship farther than the debriefing said, "Nothing has fallen short" can be flown on to "It worked!", and "The design fell short" is final. After each step a copy flies on, docking just when a reply says to, and is left with just the figure that the debriefing gave. So are generated landers on a tug, flown from the pad.

Plans for random and generated ships are compared, line for line, with the model's. With no model, each plan's commands are also typed, both one to a line and pasted as one, and its edit is made, to see that it comes true.

Random lists of steps are compared with the model, and their replies and refusals with those of the same steps typed one to a line.

Example tests cover a plan's ties, limits and refusals, the pieces of a list that aren't steps, the rocket equation where it's within a hair of a whole m/s, the parsing, the rest of the wording, and connections, including that a line that isn't a command changes nothing, that the server gives a ship back before it hangs up in the middle of a line, and that a caller who finds it full is told so. A script flies the largest ship on the built server and sends it the longest lists, each for 200 callers at once. It pastes the plan of a ship with 195 stages, and checks that two of the hardest ships each get their plan within two seconds. It also fills that server, and shuts it down in the middle of a long line, with millions of commands waiting, with 500 busy callers and with slow readers.

The limits on a ship's parts and a line's length are checked at run time, and so are the rocket equation's inputs. Every plan also flies its best way again as it lists the commands, and checks that no step is refused and that each burn is the same.

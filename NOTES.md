# Notes

## Open questions
- **Should a notebook outlive its connection?** SPEC.md mentions neither saving nor accounts, so each connection has its own notebook, in memory. To keep a ship, the designer copies the one line that rebuilds it.
- **Which half waits when she "leaves a lander"?** Either may. She can park the lander and fly on, or park the mother ship and fly the lander.
- **Does thrust matter once the ship has left the ground?** SPEC.md only speaks of a liftoff. Taken alone, that lets one firecracker of a stage lift a ship that could never climb. So thrust also has to exceed weight for a stage that's lit in the first third of a liftoff, or during a landing on a moon.

## Rules that must always hold
1. No mass appears or vanishes. What's attached, parked, dropped and burned always adds up to the launch mass.
2. An engine never draws fuel across a separator.
3. My ship doesn't lift off unless its thrust exceeds its weight on the world where it stands.
4. No part is added to my ship during a mission, or taken out of its design.
5. I never get more speed from my fuel than the rocket equation gives.
6. I can only rejoin a lander at the place where I left it.
7. A command that's refused changes nothing.

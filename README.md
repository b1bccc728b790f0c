# Rocket Staging Notebook
A TCP server where you stack a spaceship, then walk it through a mission's burns to learn where the fuel runs out.

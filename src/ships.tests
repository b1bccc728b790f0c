// The ships that more than one file of tests flies. Each is its parts, as they're typed after
// `add`.
import ./catalog { Part }

// Each booster is two stages, and ends with a separator.
pub const one_roc_booster = "roc tower tower separator heron heron silo silo separator"

pub const five_roc_booster =
  "{"roc ".repeat(5)}{"tower ".repeat(9)}separator {"heron ".repeat(4)}tower tower separator"

// It lands on Pip, and runs dry as it lifts off again.
pub const pip_ship = "condor silo silo separator heron barrel barrel separator wren drum pod"

// It can land on Pip and get home, but not on Luma.
pub const moth_ship = "condor silo separator moth barrel pod"

// It only gets home from Luma if its third stage, the tug, waits in orbit.
pub const tug_ship = "{one_roc_booster} moth barrel barrel separator finch barrel capsule"

// It only gets home from Luma if it leaves its fourth stage in orbit there for good.
pub const top_heavy_ship = "condor silo silo silo separator barrel moth barrel barrel separator"
  + " wren drum pod separator flask capsule"

pub fn parts_of(ship: Str) -> List<Part> {
  ship.words().map(name => Part.from_name(name) else panic("it's in the catalog"))
}

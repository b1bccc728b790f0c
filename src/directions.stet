// What to type to fly one of a plan's ways.
import ./design { Design }
import ./mission { Burn, Mission }
import ./protocol { Action }
import ./route { Moon }
import ./way { Parking }

// The actions from the pad to the way's last burn. Each is tried on a mission as it's listed, so
// the designer is never given one that would be refused, or would lead somewhere else.
pub fn to_fly(design: Design, moon: Moon, parking: Parking?) -> List<Action> {
  var mission = Mission(design, moon), actions = List<Action>()
  for burn in way.burns(design, moon, parking) {
    actions += actions_for_burn(edit mission, burn, parking) catch _ {
      panic("the way has been flown")
    }
  }

  actions
}

// Returns the actions that lead up to the way's next burn and make it, and takes them on `mission`.
fn actions_for_burn(edit mission: Mission, burn: Burn, parking: Parking?) -> List<Action> {
  var actions = List<Action>()
  if parking is some(parked) and mission.position is :after(:outbound) {
    mission.park(parked.side, parked.stage_number)
    actions.push(parked.action())
  }

  if parking is not none and mission.position is :after(:ascent) {
    mission.dock()
    actions.push(:dock)
  }

  while mission.lowest_stage() < burn.stage {
    _ = mission.drop()
    actions.push(:drop)
  }

  actions.push(
    if mission.position is :underway(_, _) { :fly_next } else { :fly(burn.leg.maneuver) }
  )
  if mission.fly(burn.leg.maneuver) != burn { panic("the same ship makes the same burn") }
  actions
}

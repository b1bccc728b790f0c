// Where a flight stops short of home, why, and how that's put to the designer.
import ./route { Leg, Moon, Position }
import ./stage { Stage }
import ./units { force, speed }

pub data Shortfall {
  leg: Leg,
  to_go: Int,  // What's left of that leg, in m/s.
  cause: Cause,
}

// The speed change that's missing from the whole trip.
pub fn Shortfall.to_get_home(self, moon: Moon) -> Int {
  @to_go + Leg.all[Int(@leg) + 1..].sum(leg => leg.cost(moon))
}

pub fn Shortfall.is_too_weak_to_land(self) -> Bool {
  @leg is :descent and @cause is :too_heavy(_, _, _)
}

// Whether it's the leg that a ship at this position goes on with, and what's left of it.
pub spec fn Shortfall.is_left_at(self, position: Position, moon: Moon) -> Bool {
  position.next_leg(moon) is some((leg, to_go)) and @leg == leg and @to_go == to_go
}

pub fn Shortfall.explanation(self, moon: Moon) -> Text {
  leg = @leg.title(moon)
  rest = "the last {speed(@to_go)} of the {leg}"
  match @cause {
    :no_engine_at_all => "The ship has no engine."
    :out_of_fuel => "The engines have no fuel for {rest}."
    :fuel_without_engine(number) => "Stage {number} has fuel but no engine for {rest}."
    :above_cabin(number) => "Stage {number} is above the cabin, so it can't fire for {rest}."
    :too_heavy(number, thrust, weight) => "Stage {number} is too weak for the {leg}: {force(thrust)} against a weight of {force(weight)}."
  }
}

pub type Cause =
  | no_engine_at_all
  | out_of_fuel
  | fuel_without_engine(stage_number: Int)
  | above_cabin(stage_number: Int)
  | too_heavy(stage_number: Int, thrust: Int, weight: Int)

// Whether what the designer is told is so of this ship.
pub spec fn Cause.is_true_of(self, stages: [Stage]) -> Bool {
  match self {
    :no_engine_at_all => every stage in stages { not stage.has_engine() }
    :out_of_fuel => every stage in stages { not stage.is_attached() or stage.fuel == 0 }
    :fuel_without_engine(number) =>
      is_lowest_with_fuel(stages, number) and not stages[number - 1].has_engine()
    :above_cabin(number) => is_lowest_with_fuel(stages, number)
      and stages[number - 1].has_engine()
      and every index, stage in stages {
        if stage.is_attached() and stage.has_cabin() { index + 1 < number }
      }
    :too_heavy(_, thrust, weight) => thrust <= weight
  }
}

// Whether the stage with this number is the lowest that's attached and has fuel.
spec fn is_lowest_with_fuel(stages: [Stage], number: Int) -> Bool {
  1 <= number <= stages.size
    and stages[number - 1].is_attached()
    and stages[number - 1].fuel > 0
    and every index in 0..number - 1 { not stages[index].is_attached() or stages[index].fuel == 0 }
}

// For a ship whose lowest stage can't fire, and holds its last cabin.
pub fn why_no_stage_fires(stages: [Stage]) -> Cause {
  if not stages.any(stage => stage.has_engine()) { return :no_engine_at_all }
  index =
    stages.find_where(stage => stage.is_attached() and stage.fuel > 0) else return :out_of_fuel
  if stages[index].has_engine() { :above_cabin(index + 1) } else { :fuel_without_engine(index + 1) }
}

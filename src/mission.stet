// One flight of a design. Other modules can't write its fields, and each method makes its own
// checks before it changes anything.
import ./design { Design }
import ./physics
import ./refusal { Refusal }
import ./route { Leg, Maneuver, Moon, Place, Position }
import ./stage { Stage }

// One firing of one stage. `stage` is an index into the mission's stages.
pub data Burn { leg: Leg, stage: Size, fuel_used: Int, speed_change: Int }

pub type Mission {
  pub readonly moon: Moon,
  pub readonly launch_mass: Int,
  pub readonly stages: List<Stage>,  // From the ground up. The designer numbers them from 1.
  pub readonly position: Position = :on_pad,
  pub readonly burns: List<Burn> = [],
}
  // **Mass.** None appears or vanishes.
  claim @stages.sum(stage => stage.exact_mass()) + @burns.sum(burn => burn.fuel_used)
    == @launch_mass
  // **Fuel.** All that's missing from a stage's tanks was burned by that stage's own engines.
  claim every index, stage in @stages {
    stage.fuel + @burns.sum(burn => if burn.stage == index { burn.fuel_used } else { 0 })
      == stage.parts.sum(part => part.fuel)
  }
  // **Distance.** The ship got where it is leg by leg, and its burns paid for every m/s of the way.
  claim is_unbroken(@burns, @moon)
  claim @position.leg() == @burns.last()?.leg and @position.to_go() == still_owed(@burns, @moon)
  // **Landing.** A ship only lifts off from the moon after it has landed there.
  claim if @position.leg() == :ascent { @burns.any(burn => burn.leg is :descent) }
  // **Crew.** The ship that's flown always has a cabin.
  claim @stages.any(stage => stage.is_attached() and stage.has_cabin())
  // **Destination.** Its gravity and distance stay the same all through the mission.
  claim every method { @moon == old @moon }
  // **Parts.** Each stage keeps the parts that it was launched with.
  claim every method {
    @launch_mass == old @launch_mass
      and @stages.size == old @stages.size
      and every index, stage in @stages { stage.parts == (old @stages)[index].parts }
  }
  // **Speed.** A method adds one burn at most, which never gives more than the rocket equation
  // does.
  claim every pub method {
    @burns == old @burns
      or (@burns.last() is some(burn)
        and @burns == old @burns + [burn]
        and burn.stage == old @lowest_stage()
        and (old @stages)[burn.stage].exhaust_speed() is some(exhaust)
        and burn.speed_change
          <= physics.speed_change(exhaust, old @exact_attached_mass(), burn.fuel_used))
  }
  // **Liftoff.** The ship stays on the ground unless its thrust exceeds its weight there.
  claim every pub method {
    if @position != old @position and old @position.place() is some(:home | :moon) {
      100 * (old @stages)[old @lowest_stage()].parts.sum(part => part.thrust)
        > old @exact_attached_mass()
          * if old @position.place() == :home { route.home_gravity } else { @moon.gravity }
    }
  }
  // **Landers.** No stage comes back from being dropped, or is rejoined anywhere but where it was
  // left.
  claim every method {
    every index, before in old @stages {
      may_become(before, @stages[index], old @position, @position)
    }
  }
  // **Stranding.** A ship that's given up for lost never moves again, whatever is done with it.
  claim every pub method {
    if old @is_stranded() { @is_stranded() and @position == old @position }
  }

// What can happen to a stage while the ship goes from one position to another, or stays put.
spec fn may_become(before: Stage, after: Stage, from: Position, to: Position) -> Bool {
  here = if from == to { from.place() } else { none }
  match (before.whereabouts, after.whereabouts) {
    (:attached, :attached | :dropped) => true
    (:attached, :parked(place)) | (:parked(place), :attached) =>
      place == here and after.fuel == before.fuel
    else => after == before
  }
}

// The speed change that these burns leave missing from the last one's leg.
spec fn still_owed(burns: [Burn], moon: Moon) -> Int {
  last = burns.last() else return 0
  owed = still_owed(burns[..burns.size - 1], moon)
  (if owed == 0 { last.leg.cost(moon) } else { owed }) - last.speed_change
}

// Whether each burn carries on with an unfinished leg, or else starts one from where the ship is.
spec fn is_unbroken(burns: [Burn], moon: Moon) -> Bool {
  last = burns.last() else return true
  earlier = burns[..burns.size - 1]
  previous = earlier.last() else return last.leg.from is :home
  is_unbroken(earlier, moon)
    and if still_owed(earlier, moon) == 0 {
      last.leg.from == previous.leg.to
    } else {
      last.leg == previous.leg
    }
}

pub fn Mission.new(design: Design, moon: Moon) -> Mission {
  claim succeeds == design.parts.any(part => part.kind is :cabin)
  claim if succeeds { result.launch_mass == design.parts.sum(part => part.mass()) }
  claim if succeeds { result.stages.flat_map(stage => stage.parts) == design.parts }
  claim if succeeds {
    result.moon == moon and result.position is :on_pad and result.burns == []
  }

  if not design.parts.any(part => part.kind is :cabin) { fail Refusal.no_cabin }
  Mission { moon, launch_mass: design.mass(), stages: stage.split(design.parts) }
}

pub data MassBudget { attached: Int, parked: Int, dropped: Int, burned: Int }

pub fn Mission.mass_budget(self) -> MassBudget {
  claim result.attached + result.parked + result.dropped + result.burned == @launch_mass
  claim result.attached == @exact_attached_mass()

  var attached = 0, parked = 0, dropped = 0
  for index, stage in @stages {
    invariant attached + parked + dropped
      == @stages[..index].sum(each_stage => each_stage.exact_mass())

    match stage.whereabouts {
      :attached => attached += stage.mass()
      :parked(_) => parked += stage.mass()
      :dropped => dropped += stage.mass()
    }
  }

  MassBudget { attached, parked, dropped, burned: @burns.sum(burn => burn.fuel_used) }
}

spec fn Mission.exact_attached_mass(self) -> Int {
  @stages.sum(stage => if stage.whereabouts is :attached { stage.exact_mass() } else { 0 })
}

// The index of the only stage whose engines are clear to fire.
pub fn Mission.lowest_stage(self) -> Size {
  claim result < @stages.size and @stages[result].is_attached()
  claim every index in 0..result { not @stages[index].is_attached() }

  @stages.find_where(stage => stage.is_attached()) else panic("the crew's stage is attached")
}

// ## Maneuvers

// Starts a maneuver, or carries on with it. If the stage runs dry first, it's left unfinished.
pub fn Mission.fly(edit self, maneuver: Maneuver) -> Burn {
  claim if fails { self == old self }

  spec lowest = old @lowest_stage()
  spec firing = (old @stages)[lowest]
  spec thrust = firing.parts.sum(part => part.thrust)
  spec mass_before = old @exact_attached_mass()

  // **Separators.** The lowest stage burns its own fuel, and no other stage is touched.
  claim if succeeds {
    result.stage == lowest
      and firing.parts.any(part => part.kind is :engine)
      and @stages[lowest].fuel == firing.fuel - result.fuel_used
      and @stages[lowest].is_attached()
  }

  claim every index, stage in @stages { index == lowest or stage == (old @stages)[index] }

  // **Liftoff.** A ship with fuel leaves the ground exactly when its thrust exceeds its weight.
  spec can_lift_off = maneuver is :liftoff and firing.fuel > 0
  claim if old @position is :on_pad {
    succeeds == (can_lift_off and 100 * thrust > mass_before * route.home_gravity)
  }

  claim if old @position is :after(:descent) {
    succeeds == (can_lift_off and 100 * thrust > mass_before * @moon.gravity)
  }

  // **Distance.** The burn is recorded, and takes the ship just as far as the speed that it gave.
  // It only stops short when the stage is dry.
  claim if succeeds {
    result.leg.maneuver == maneuver
      and @burns == old @burns + [result]
      and @position.leg() == result.leg
      and (@position is :after(_) or @stages[lowest].fuel == 0)
  }

  claim if succeeds {
    if old @position is :underway(unfinished, owed) {
      result.leg == unfinished and result.speed_change + @position.to_go() == owed
    } else {
      result.leg.from == old @position.place()
        and result.speed_change + @position.to_go() == result.leg.cost(@moon)
    }
  }

  (leg, to_go) = @position.leg_for(maneuver, @moon)
  index = @lowest_stage()
  stage = @stages[index]
  mass = @mass_budget().attached
  exhaust_speed = stage.exhaust_speed() else fail Refusal.no_engine(index + 1)
  if stage.fuel == 0 { fail Refusal.no_fuel(index + 1) }
  if leg.gravity_to_overcome(@moon, to_go) is some(gravity) {
    weight = physics.weight(mass, gravity)
    if stage.thrust() <= weight { fail Refusal.too_heavy(index + 1, stage.thrust(), weight) }
  }

  // A stage that can carry the whole ship could carry itself.
  prove stage.exact_mass() <= mass
  prove stage.thrust() > physics.weight(stage.mass(), @position.gravity_to_move_on(@moon))
  prove not @is_stranded()

  physics.BurnResult { fuel_used, speed_change } =
    physics.burn(exhaust_speed, mass, stage.fuel, to_go)
  burn = Burn { leg, stage: index, fuel_used, speed_change }
  @stages[index].draw_fuel(fuel_used)
  @burns.push(burn)
  @position = if speed_change < to_go { :underway(leg, to_go - speed_change) } else { :after(leg) }
  burn
}

// Flies the next maneuver of the round trip, or the one that's unfinished.
pub fn Mission.fly_next(edit self) -> Burn {
  (leg, _) = @position.next_leg(@moon) else fail Refusal.mission_over
  @fly(leg.maneuver)
}

// Whether no stage within reach could fire, even with nothing but itself to carry.
pub fn Mission.is_stranded(self) -> Bool {
  gravity = @position.gravity_to_move_on(@moon)
  not @stages.any(stage => {
    stage.is_within_reach(@position.place())
      and stage.can_fire()
      and stage.thrust() > physics.weight(stage.mass(), gravity)
  })
}

// Whether the last maneuver that it began leads home, although it has never landed on the moon.
pub fn Mission.has_turned_back(self) -> Bool {
  @burns.last()?.leg is some(:inbound | :reentry) and not @burns.any(burn => burn.leg is :descent)
}

// ## Staging

// Lets go of the lowest stage for good, with any fuel that's left in it, and returns its index.
pub fn Mission.drop(edit self) -> Size {
  claim if fails { self == old self }
  claim if succeeds {
    result == old @lowest_stage() and @stages[result].whereabouts is :dropped
  }

  claim @position == old @position
  claim every index, stage in @stages {
    index == old @lowest_stage() or stage == (old @stages)[index]
  }

  if not @can_drop() { fail Refusal.no_cabin }
  index = @lowest_stage()
  @stages[index].whereabouts = :dropped
  index
}

pub fn Mission.can_drop(self) -> Bool { carries_cabin(@stages[@lowest_stage() + 1..]) }

pub type Side = above | below

// Whether the stage with this number is on that side of the other.
spec fn Side.has(self, number: Int, other: Int) -> Bool {
  if self is :above { number > other } else { number < other }
}

// Leaves the attached stages on one side of a stage where the ship is, and flies on with the rest.
pub fn Mission.park(edit self, side: Side, stage_number: Int) {
  claim if fails { self == old self }
  claim @position == old @position

  claim if succeeds { 1 <= stage_number <= @stages.size }

  // It parks just the attached stages on that side, where the ship is, with their fuel.
  claim if succeeds {
    every index, before in old @stages {
      if before.is_attached() and side.has(index + 1, stage_number) {
        @stages[index].whereabouts is :parked(place)
          and place == @position.place()
          and @stages[index].fuel == before.fuel
      } else {
        @stages[index] == before
      }
    }
  }

  place = @position.starting_place(@moon)
  if not (1 <= stage_number <= @stages.size and @stages[stage_number - 1].is_attached()) {
    fail Refusal.not_attached(stage_number)
  }

  (start, end) = match side {
    :above => (stage_number, @stages.size)
    :below => (0, stage_number - 1)
  }

  if not @stages[start..end].any(stage => stage.is_attached()) {
    fail Refusal.nothing_to_park(side.name, stage_number)
  }

  if not carries_cabin(@stages[..start]) and not carries_cabin(@stages[end..]) {
    fail Refusal.no_cabin
  }

  for index in start..end {
    if @stages[index].is_attached() { @stages[index].whereabouts = :parked(place) }
  }
}

// Rejoins every stage that's parked where the ship is. They go back in the order of the design.
pub fn Mission.dock(edit self) {
  claim if fails { self == old self }
  claim @position == old @position

  // What was left here can always be rejoined, until the crew is home.
  claim succeeds
    == (old @position is not :after(:reentry) and any stage in old @stages {
      stage.whereabouts is :parked(place) and place == old @position.place()
    })

  // **Docking.** It gets back exactly the stages that were left here, with the fuel that they had.
  claim if succeeds {
    every index, before in old @stages {
      if before.whereabouts is :parked(place) and place == old @position.place() {
        @stages[index].is_attached() and @stages[index].fuel == before.fuel
      } else {
        @stages[index] == before
      }
    }
  }

  place = @position.starting_place(@moon)
  if not @has_parked_at(place) { fail Refusal.nothing_parked(place.phrase(@moon)) }
  for edit stage in @stages {
    if stage.whereabouts == :parked(place) { stage.whereabouts = :attached }
  }
}

pub fn Mission.has_parked_at(self, place: Place) -> Bool {
  @stages.any(stage => stage.whereabouts == :parked(place))
}

fn carries_cabin(stages: [Stage]) -> Bool {
  stages.any(stage => stage.is_attached() and stage.has_cabin())
}

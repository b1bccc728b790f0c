import ./design

fn parts_of_stages(parts: [Part]) -> List<List<Part>> { split(parts).map(stage => stage.parts) }

test "a separator belongs to the stage below it" {
  expect parts_of_stages([]).is_empty()
  expect parts_of_stages([:heron, :drum, :separator, :pod]) == [[:heron, :drum, :separator], [:pod]]
  expect parts_of_stages([:pod, :separator]) == [[:pod, :separator]]
  expect parts_of_stages([:separator, :separator, :pod]) == [[:separator], [:separator], [:pod]]
}

test "a stage has only the fuel on its own side of a separator" {
  stages = split([:heron, :separator, :drum, :flask, :separator, :barrel, :wren])
  expect stages.map(stage => stage.fuel) == [0, 3_290, 12_000]
  expect stages.map(stage => stage.thrust()) == [600_000, 0, 16_000]
}

// Whether the engines give exactly `thrust` newtons for `flow` kilograms a second.
fn has_exhaust_speed(parts: [Part], thrust: Int, flow: Int) -> Bool {
  split(parts)[0].exhaust_speed() is some(speed) and speed.impulse * flow == thrust * speed.fuel
}

test "mixed engines count by the fuel that each one uses" {
  expect split([:drum])[0].exhaust_speed() is none
  expect has_exhaust_speed([:wren, :wren, :wren], 3_100, 1)

  // 2,425,000 N uses 800 + 3.125 kg a second, so the frugal moth hardly helps.
  expect has_exhaust_speed([:condor, :moth], 8 * 2_425_000, 8 * 800 + 25)
}

test "a ship's worth of one engine has that engine's exhaust speed" {
  for engine in Part.all.filter(part => part.kind is :engine) {
    expect has_exhaust_speed(List.filled(design.max_parts, engine), engine.exhaust_speed, 1)
  }
}

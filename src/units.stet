// How quantities are written for the designer.

pub fn kg(mass: Int) -> Text { "{mass.with_commas()} kg" }

pub fn speed(meters_per_second: Int) -> Text { "{meters_per_second.with_commas()} m/s" }

pub fn force(newtons: Int) -> Text { "{newtons.with_commas()} N" }

pub fn gravity(centimeters_per_second_squared: Int) -> Text {
  "{(F64(centimeters_per_second_squared) / 100.0).to_fixed(2)} m/s^2"
}

// How money, areas and lengths are printed.
import ./area { HalfSqInches }
import ./pricing { halves_per_sq_ft }

type Hundredths = Decimal(2)

pub fn dollars(cents: Int) -> Text { "${Hundredths.units(cents).text().with_commas()}" }

// This is rounded for reading. A price comes from the exact area.
pub fn sq_feet(floor: HalfSqInches) -> Text {
  hundredths = (floor * 100 + halves_per_sq_ft / 2) / halves_per_sq_ft
  "{Hundredths.units(hundredths).text().with_commas()} sq ft"
}

pub fn sq_inches(floor: HalfSqInches) -> Text {
  "{area.in_sq_inches(floor).text().without_trailing_zeros().with_commas()} sq in"
}

// With prime marks, as on a plan.
pub fn feet_and_inches(inches: Int) -> Text {
  if inches < 12 { return "{inches}\u{2033}" }
  if inches % 12 == 0 {
    "{inches / 12}\u{2032}"
  } else {
    "{inches / 12}\u{2032} {inches % 12}\u{2033}"
  }
}

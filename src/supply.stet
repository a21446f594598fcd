// What one unit may give on a day, and how likely each amount is.
import ./quantities { Kilowatts, Percent, hundred_percent }

type Weight = Int where it >= 0

// The chance of each state is its weight divided by `scale`. Whole weights keep every sum exact.
pub data Odds { full: Weight, partial: Weight, out: Weight, scale: Int }
  where full + partial + out == scale, scale > 0

pub data Supply { full_power: Kilowatts, partial_power: Kilowatts, odds: Odds }
  where partial_power <= full_power

// Returns none unless the chances total exactly 100%.
pub fn Odds.from_percents(full: Percent, partial: Percent, out: Percent) -> Odds? {
  claim (result is not none) == (full + partial + out == 100)
  claim if result is some(odds) {
    odds.full * hundred_percent == full.units * odds.scale
      and odds.partial * hundred_percent == partial.units * odds.scale
      and odds.out * hundred_percent == out.units * odds.scale
  }

  if full + partial + out != 100 { return none }

  // Every unit's scale multiplies a table's denominator, so lowest terms keep its numbers short.
  common = full.units.gcd(partial.units).gcd(out.units)
  Odds {
    full: full.units / common,
    partial: partial.units / common,
    out: out.units / common,
    scale: hundred_percent / common,
  }
}

test "odds are in lowest terms" {
  expect Odds.from_percents(90, 6, 4) == Odds { full: 45, partial: 3, out: 2, scale: 50 }
  expect Odds.from_percents(100, 0, 0) == Odds { full: 1, partial: 0, out: 0, scale: 1 }
}

test "chances that don't total exactly 100% are refused" {
  expect Odds.from_percents(90, 6, each(3.9999999999999999, 4.0000000000000001)) is none
  expect Odds.from_percents(0, 0, 0) is none
}

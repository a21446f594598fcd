import ./supply { Odds }

// With so few sizes, different outcomes often give the same total.
type Small = Int where 0 <= it <= 4
data Drawn { partial_power: Small, extra_power: Small, full: Small, partial: Small, out: Small }

fn Drawn.supply(self) -> Supply {
  full = if @full + @partial + @out == 0 { 1 } else { @full }
  Supply {
    full_power: @partial_power + @extra_power,
    partial_power: @partial_power,
    odds: Odds { full, partial: @partial, out: @out, scale: full + @partial + @out },
  }
}

// Lists the power and the weight of every way that the units could run.
fn outcomes(supplies: [Supply]) -> List<(Int, Int)> {
  var all: List<(Int, Int)> = [(0, 1)]
  for supply in supplies {
    var longer = List<(Int, Int)>()
    for (power, weight) in all {
      longer.push((power + supply.full_power, weight * supply.odds.full))
      longer.push((power + supply.partial_power, weight * supply.odds.partial))
      longer.push((power, weight * supply.odds.out))
    }

    all = longer
  }

  all
}

fn listed(built: Table) -> List<Text> { built.rows.map(row => "{row.power}: {row.weight}") }

const ninety_six_four = Odds { full: 90, partial: 6, out: 4, scale: 100 }

test "two units, worked by hand" {
  unit = Supply { full_power: 100, partial_power: 50, odds: ninety_six_four }
  both = Table.of([unit, unit])
  expect listed(both) == ["0: 16", "50: 48", "100: 756", "150: 1080", "200: 8100"]
  expect "{both.denominator}" == "10000"
  expect "{both.risk(120).shortfall}" == "820"
  expect "{both.risk(120).missing}" == "{120 * 16 + 70 * 48 + 20 * 756}"
}

test "capacity exactly equal to demand is enough" {
  one = Table.of([Supply { full_power: 100, partial_power: 50, odds: ninety_six_four }])
  expect "{one.risk(100).shortfall}" == "10"
  expect "{one.risk(101).shortfall}" == "100"
  expect Table.empty().risk(0).shortfall.is_zero()
}

test "a table far too fine for a float still totals exactly one" {
  many =
    Table.of(List.filled(60, Supply { full_power: 7, partial_power: 3, odds: ninety_six_four }))
  var total = Integer.from_int(0)
  for row in many.rows { total = total.add(row.weight) }
  expect total == Integer.from_int(100).pow(60)
  expect many.denominator == total
  expect many.rows[0].weight == Integer.from_int(4).pow(60)
}

test "a table agrees with a list of every outcome" (drawn: List<Drawn>, demand: u8) {
  supplies = drawn.first_items(6).map(unit => unit.supply())
  all = outcomes(supplies)
  built = Table.of(supplies)

  var expected = List<Text>()
  for total in 0..=48 {
    weight = all.filter(outcome => outcome.0 == total).sum(outcome => outcome.1)
    if weight > 0 { expected.push("{total}: {weight}") }
  }

  expect listed(built) == expected

  short = all.filter(outcome => outcome.0 < demand)
  expect built.risk(demand).shortfall.to_int() == short.sum(outcome => outcome.1)
  expect built.risk(demand).missing.to_int()
    == short.sum(((power, weight)) => (demand - power) * weight)
}

type Demand = Int where 0 <= it <= 50

test "a narrowed table is shorter, totals one, and gives the same risks as units are added" (
  drawn: List<Drawn>,
  later: Drawn,
  ends: [Demand; 2],
) {
  whole = Table.of(drawn.first_items(6).map(unit => unit.supply()))
  serves = Span { low: min(ends[0], ends[1]), high: max(ends[0], ends[1]) }
  narrow = whole.narrowed(serves)
  expect narrow.rows.count(row => row.power < serves.low or row.power >= serves.high) <= 3
  check_alike(narrow, whole)
  check_alike(narrow.plus(later.supply()), whole.plus(later.supply()))
}

fn check_alike(narrow: Table, whole: Table) {
  var total = Integer.from_int(0)
  for row in narrow.rows { total = total.add(row.weight) }
  expect total == whole.denominator and narrow.denominator == whole.denominator
  for demand in narrow.serves.low..=narrow.serves.high {
    expect narrow.risk(demand) == whole.risk(demand)
  }
}

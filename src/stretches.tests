import ./helpers { date, outages_header, units_header }
import ./input

fn march_parts(outages: Str) -> List<Text> {
  units = input.read_units(units_header + "A,10,0,100,0,0\nB,10,0,100,0,0\n")
  planned = input.with_outages(units, outages_header + outages)
  split(planned, periods.week_of(date("2027-03-03"))).map(period => "{period}")
}

test "a week is split where one unit takes another's place, though they're the same size" {
  expect march_parts("A,2027-02-01,2027-03-02\nB,2027-03-03,2027-03-06\n")
    == ["2027-03-01 to 2027-03-02", "2027-03-03 to 2027-03-06", "2027-03-07"]
}

test "a week isn't split where a unit's outages meet or overlap" {
  second = each("2027-03-02", "2027-03-04")
  expect march_parts("A,2027-03-01,2027-03-03\nA,{second},2027-03-07\n")
    == ["2027-03-01 to 2027-03-07"]
}

// The capacity command.
import server/scenarios { CommandResult, run_command }
import ./helpers { outages_header, units_header }
import ./main {
  Folder, check_command, coal_and_hydro, coal_out_for_a_weekend, model_folder, three_one_partial,
  with_folder,
}
import ./model { DayIndex, Station, date_of }
import ./model_output { lines_of }

test "capacity prints the week's table" with scenarios {
  with_folder(Folder { units: coal_and_hydro, outages: coal_out_for_a_weekend }, () => {
    expect run_command("capacity grid 2027-03-07") == CommandResult {
      stdout: """
        2027-03-01 to 2027-03-07, under maintenance: none
        Available MW       Chance  Chance of less
                   0    0.080000%       0.000000%
                  50    4.040000%       0.080000%
                 100    7.680000%       4.120000%
                 150   88.200000%      11.800000%
               Total  100.000000%

        """,
    }
  })
}

test "a week in which an outage begins has a table for each part" with scenarios {
  with_folder(Folder { units: coal_and_hydro, outages: coal_out_for_a_weekend }, () => {
    expect run_command("capacity grid 2027-03-08 --exact") == CommandResult {
      stdout: """
        2027-03-08 to 2027-03-12, under maintenance: none
        Available MW  Chance  Chance of less
                   0  0.08%   0%
                  50  4.04%   0.08%
                 100  7.68%   4.12%
                 150  88.2%   11.8%
               Total  100%

        2027-03-13 to 2027-03-14, under maintenance: Coal
        Available MW  Chance  Chance of less
                   0  2%      0%
                  50  98%     2%
               Total  100%

        """,
    }
  })
}

test "a day on which two outages overlap has a table of its own" with scenarios {
  folder = Folder {
    units: three_one_partial,
    outages: outages_header + "C,2027-07-07,2027-07-20\nA,2027-06-28,2027-07-07\n",
  }

  with_folder(folder, () => {
    expect run_command("capacity grid 2027-07-08 --exact") == CommandResult {
      stdout: """
        2027-07-05 to 2027-07-06, under maintenance: A
        Available MW  Chance  Chance of less
                   0  0.5%    0%
                 100  4.5%    0.5%
                 200  9.5%    5%
                 300  85.5%   14.5%
               Total  100%

        2027-07-07, under maintenance: A, C
        Available MW  Chance  Chance of less
                   0  5%      0%
                 200  95%     5%
               Total  100%

        2027-07-08 to 2027-07-11, under maintenance: C
        Available MW  Chance  Chance of less
                   0  0.25%   0%
                 100  0.25%   0.25%
                 200  9.25%   0.5%
                 300  4.75%   9.75%
                 400  85.5%   14.5%
               Total  100%

        """,
    }
  })
}

test "the weeks at the ends of the calendar are cut short" with scenarios {
  with_folder(Folder { units: coal_and_hydro, outages: coal_out_for_a_weekend }, () => {
    expect run_command("capacity grid 9999-12-31").stdout.starts_with("9999-12-27 to 9999-12-31,")
    expect run_command("capacity grid 0000-01-01").stdout.starts_with("0000-01-01 to 0000-01-02,")
  })
}

// The claims about a table leave out this one amount.
test "the largest capacity that can be entered has its true chance" with scenarios {
  folder = Folder {
    units: units_header + "Coal,9223372036854775.807,0,90,6,4\n",
    outages: coal_out_for_a_weekend,
  }

  with_folder(folder, () => {
    expect lines_of(run_command("capacity grid 2027-03-01 --exact").stdout)[2..]
      == ["0 10% 0%", "9223372036854775.807 90% 10%", "Total 100%"]
  })
}

test "capacity prints what the model does" (
  one: Station,
  more: List<Station>,
  day: DayIndex,
  is_exact: Bool,
) with scenarios {
  stations = [one] + more.first_items(model.most_stations - 1)
  with_folder(model_folder(stations, ""), () => {
    check_command(
      "capacity grid {date_of(day)}",
      is_exact,
      model_output.capacity(stations, day, is_exact),
    )
  })
}

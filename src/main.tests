// These tests run the real main on a simulated machine. The figures were worked out by hand.
import server/scenarios { CommandResult, run_command, write_file }
import ./helpers { outages_header, peaks_header, units_header }

// March 1, 2027 is a Monday.
fn with_tool(scene: fn()) {
  units = units_header + "Coal,100,50,90,6,4\nHydro,50,0,98,0,2\n"
  outages = outages_header + "Coal,2027-03-13,2027-03-14\n"
  scenarios.run(
    main,
    autostart: false,
    files: [("grid/units.csv", units), ("grid/outages.csv", outages)],
    scene,
  )
}

fn refused(message: Str) -> CommandResult {
  CommandResult { exit_code: 2, stderr: "shortfall: {message}\n" }
}

test "capacity prints the week's table" with scenarios {
  with_tool(() => {
    expect run_command("capacity grid 2027-03-07") == CommandResult {
      stdout: """
        2027-03-01 to 2027-03-07, under maintenance: none
        Available MW       Chance  Chance of less
                   0    0.080000%       0.000000%
                  50    4.040000%       0.080000%
                 100    7.680000%       4.120000%
                 150   88.200000%      11.800000%
               Total  100.000000%

        """,
    }
  })
}

test "a week in which an outage begins has a table for each part" with scenarios {
  with_tool(() => {
    expect run_command("capacity grid 2027-03-08 --exact") == CommandResult {
      stdout: """
        2027-03-08 to 2027-03-12, under maintenance: none
        Available MW  Chance  Chance of less
                   0  0.08%   0%
                  50  4.04%   0.08%
                 100  7.68%   4.12%
                 150  88.2%   11.8%
               Total  100%

        2027-03-13 to 2027-03-14, under maintenance: Coal
        Available MW  Chance  Chance of less
                   0  2%      0%
                  50  98%     2%
               Total  100%

        """,
    }
  })
}

test "the weeks at the ends of the calendar are cut short" with scenarios {
  with_tool(() => {
    expect run_command("capacity grid 9999-12-31").stdout.starts_with("9999-12-27 to 9999-12-31,")
    expect run_command("capacity grid 0000-01-01").stdout.starts_with("0000-01-01 to 0000-01-02,")
  })
}

test "days prints each day's risk, from the table that's in force" with scenarios {
  with_tool(() => {
    peaks = "2027-03-06,100\n2027-03-07,100.001\n2027-03-12,151\n2027-03-13,50\n2027-03-15,0\n"
    write_file("grid/peaks.csv", peaks_header + peaks)
    expect run_command("days grid") == CommandResult {
      stdout: """
        2027-03-06 to 2027-03-07, under maintenance: none
        Date        Peak MW  Shortfall chance  Expected missing MW
        2027-03-06      100         4.120000%                2.100
        2027-03-07  100.001        11.800000%                2.101

        2027-03-12, under maintenance: none
        Date        Peak MW  Shortfall chance  Expected missing MW
        2027-03-12      151       100.000000%                9.000

        2027-03-13, under maintenance: Coal
        Date        Peak MW  Shortfall chance  Expected missing MW
        2027-03-13       50         2.000000%                1.000

        2027-03-15, under maintenance: none
        Date        Peak MW  Shortfall chance  Expected missing MW
        2027-03-15        0         0.000000%                0.000

        Expected days of shortfall: 1.17920000 of 5

        """,
    }
  })
}

test "a file that's missing or wrong is named" with scenarios {
  with_tool(() => {
    write_file("new/units.csv", units_header + "Coal,100,50,90,6,4\n")
    expect run_command("capacity new 2027-03-01")
      == refused("new/outages.csv: no such file or folder")
    write_file("new/outages.csv", outages_header + "Cole,2027-03-01,2027-03-02\n")
    expect run_command("capacity new 2027-03-01")
      == refused(`outages.csv: line 2: no unit is named "Cole"`)
  })
}

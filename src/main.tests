// These tests run the real main on a simulated machine. The small grid's figures were worked out by
// hand.
import server/scenarios { CommandResult, run_command, write_file }
import ./helpers {
  hidden_message, joined_message, limit_message, limits_header, outages_header, peaks_header,
  requests_header, split_message, tenth_message, units_header,
}
import ./model { DayIndex, Forecast, Station, date_of }
import ./model_output { Asked, Sixteenths, lines_of }
import ./model_plan { Row }

// The text of each file. One that's none is left out.
pub data Folder {
  units: Text,
  outages: Text = outages_header,
  peaks: Text? = none,
  requests: Text? = none,
}

// Runs `scene` on a machine that has these files in a folder named grid.
pub fn with_folder(folder: Folder, scene: fn()) {
  var files: List<(Str, [u8])> = [
    ("grid/units.csv", folder.units),
    ("grid/outages.csv", folder.outages),
  ]
  if folder.peaks is some(text) { files.push(("grid/peaks.csv", text)) }
  if folder.requests is some(text) { files.push(("grid/requests.csv", text)) }
  scenarios.run(main, autostart: false, files: files, scene)
}

pub fn refused(message: Str) -> CommandResult {
  CommandResult { exit_code: 2, stderr: "shortfall: {message}\n" }
}

// ## What a folder may hold

pub const coal_and_hydro = units_header + "Coal,100,50,90,6,4\nHydro,50,0,98,0,2\n"
pub const two_of_800_mw = units_header + "A,800,400,90,6,4\nB,800,400,90,6,4\n"

// In the first of these, each unit may run partly. In the second, only A may.
pub const three_all_partial = units_header + "A,200,100,90,6,4\nB,200,100,90,6,4\nC,100,50,95,3,2\n"
pub const three_one_partial = units_header + "A,200,100,90,5,5\nB,200,0,95,0,5\nC,100,0,90,0,10\n"

pub const coal_out_for_a_weekend = outages_header + "Coal,2027-03-13,2027-03-14\n"

// Four weeks from Monday, March 1. March 24 has no forecast.
pub fn march_peaks() -> Text {
  var rows = copy peaks_header
  for day in 1..=28 {
    if day != 24 {
      rows.add("2027-03-{day.zero_pad(2)},{if day == 3 { 100 } else { 50 }}\n")
    }
  }

  rows
}

// The peaks begin on that day of July 2027, whose 5th is a Monday. None stands for a day that has
// no forecast.
pub fn july_peaks(from: Int, peaks: [F64?]) -> Text {
  var rows = copy peaks_header
  for at, peak in peaks {
    if peak is some(megawatts) { rows.add("2027-07-{(from + at).zero_pad(2)},{megawatts}\n") }
  }

  rows
}

const example: [(Str, [u8])] = embed "../example/"

pub fn example_text(name: Str) -> Text {
  file = example.first_where(file => file.0 == name) else panic("the example has it")
  file.1.utf8() else panic("it's text")
}

pub fn example_folder() -> Folder {
  Folder {
    units: example_text("units.csv"),
    outages: example_text("outages.csv"),
    peaks: example_text("peaks.csv"),
    requests: example_text("requests.csv"),
  }
}

fn model_folder(stations: [Station], peak_rows: Str) -> Folder {
  Folder {
    units: units_header + model.unit_rows(stations),
    outages: outages_header + model.outage_rows(stations),
    peaks: peaks_header + peak_rows,
  }
}

test "capacity prints the week's table" with scenarios {
  with_folder(Folder { units: coal_and_hydro, outages: coal_out_for_a_weekend }, () => {
    expect run_command("capacity grid 2027-03-07") == CommandResult {
      stdout: """
        2027-03-01 to 2027-03-07, under maintenance: none
        Available MW       Chance  Chance of less
                   0    0.080000%       0.000000%
                  50    4.040000%       0.080000%
                 100    7.680000%       4.120000%
                 150   88.200000%      11.800000%
               Total  100.000000%

        """,
    }
  })
}

test "a week in which an outage begins has a table for each part" with scenarios {
  with_folder(Folder { units: coal_and_hydro, outages: coal_out_for_a_weekend }, () => {
    expect run_command("capacity grid 2027-03-08 --exact") == CommandResult {
      stdout: """
        2027-03-08 to 2027-03-12, under maintenance: none
        Available MW  Chance  Chance of less
                   0  0.08%   0%
                  50  4.04%   0.08%
                 100  7.68%   4.12%
                 150  88.2%   11.8%
               Total  100%

        2027-03-13 to 2027-03-14, under maintenance: Coal
        Available MW  Chance  Chance of less
                   0  2%      0%
                  50  98%     2%
               Total  100%

        """,
    }
  })
}

test "the weeks at the ends of the calendar are cut short" with scenarios {
  with_folder(Folder { units: coal_and_hydro, outages: coal_out_for_a_weekend }, () => {
    expect run_command("capacity grid 9999-12-31").stdout.starts_with("9999-12-27 to 9999-12-31,")
    expect run_command("capacity grid 0000-01-01").stdout.starts_with("0000-01-01 to 0000-01-02,")
  })
}

// The claims about a table leave out this one amount.
test "the largest capacity that can be entered has its true chance" with scenarios {
  folder = Folder {
    units: units_header + "Coal,9223372036854775.807,0,90,6,4\n",
    outages: coal_out_for_a_weekend,
  }

  with_folder(folder, () => {
    expect lines_of(run_command("capacity grid 2027-03-01 --exact").stdout)[2..]
      == ["0 10% 0%", "9223372036854775.807 90% 10%", "Total 100%"]
  })
}

test "days prints each day's risk, from the table that's in force" with scenarios {
  peaks = "2027-03-06,100\n2027-03-07,100.001\n2027-03-12,151\n2027-03-13,50\n2027-03-15,20\n"
  folder = Folder {
    units: coal_and_hydro,
    outages: coal_out_for_a_weekend,
    peaks: peaks_header + peaks,
  }

  with_folder(folder, () => {
    expect run_command("days grid") == CommandResult {
      stdout: """
        2027-03-06 to 2027-03-07, under maintenance: none
        Date        Peak MW  Shortfall chance  Expected missing MW
        2027-03-06      100         4.120000%                2.100
        2027-03-07  100.001        11.800000%                2.101

        2027-03-12, under maintenance: none
        Date        Peak MW  Shortfall chance  Expected missing MW
        2027-03-12      151       100.000000%                9.000

        2027-03-13, under maintenance: Coal
        Date        Peak MW  Shortfall chance  Expected missing MW
        2027-03-13       50         2.000000%                1.000

        2027-03-15, under maintenance: none
        Date        Peak MW  Shortfall chance  Expected missing MW
        2027-03-15       20         0.080000%                0.016

        Expected days of shortfall: 1.18000000 of 5

        """,
    }
  })
}

test "a heading of days doesn't span an outage on days that have no forecast" with scenarios {
  folder = Folder {
    units: coal_and_hydro,
    outages: outages_header + "Coal,2027-03-02,2027-03-02\n",
    peaks: peaks_header + "2027-03-01,9\n2027-03-03,9\n2027-03-05,9\n",
  }

  with_folder(folder, () => {
    expect run_command("days grid").stdout.lines().filter(line => line.contains("maintenance")) == [
      "2027-03-01, under maintenance: none",
      "2027-03-03 to 2027-03-05, under maintenance: none",
    ]
  })
}

test "request approves the least risky window" with scenarios {
  folder = Folder { units: coal_and_hydro, outages: coal_out_for_a_weekend, peaks: march_peaks() }
  with_folder(folder, () => {
    expect run_command("request grid hydro --limit 10%") == CommandResult {
      stdout: """
        Request: Hydro out for 1 week, with a risk limit of 10% a day

        Window                      Worst day  Expected days short  Verdict
        2027-03-01 to 2027-03-07   10.000000%           0.34000000  permitted
        2027-03-08 to 2027-03-14  100.000000%           2.20000000  over the limit on 2027-03-13
        2027-03-15 to 2027-03-21    4.000000%           0.28000000  permitted
        2027-03-22 to 2027-03-28            -                    -  no forecast for 2027-03-24

        Approved: 2027-03-15 to 2027-03-21

        With Hydro out:
        Date        Peak MW  Shortfall chance  Expected missing MW
        2027-03-15       50         4.000000%                2.000
        2027-03-16       50         4.000000%                2.000
        2027-03-17       50         4.000000%                2.000
        2027-03-18       50         4.000000%                2.000
        2027-03-19       50         4.000000%                2.000
        2027-03-20       50         4.000000%                2.000
        2027-03-21       50         4.000000%                2.000

        """,
    }
  })
}

test "a refused request says why, and exits with 1" with scenarios {
  folder = Folder { units: coal_and_hydro, outages: coal_out_for_a_weekend, peaks: march_peaks() }
  with_folder(folder, () => {
    expect run_command(
      "request grid Coal --limit 50 --weeks 2 --from 2027-03-02 --until 2027-03-21"
    )
      == CommandResult {
        exit_code: 1,
        stdout: """
          Request: Coal out for 2 weeks, with a risk limit of 50% a day

          Window                    Worst day  Expected days short  Verdict
          2027-03-08 to 2027-03-21  2.000000%           0.28000000  already out on 2027-03-13

          Refused: no window is permitted

          """,
      }

    expect run_command("request grid Coal --limit 50 --weeks 5") == CommandResult {
      exit_code: 1,
      stdout: """
        Request: Coal out for 5 weeks, with a risk limit of 50% a day

        Refused: the forecast doesn't cover 5 weeks from a Monday, within the dates allowed

        """,
    }
  })
}

test "a request that makes no sense exits with 2" with scenarios {
  folder = Folder { units: coal_and_hydro, outages: coal_out_for_a_weekend, peaks: march_peaks() }
  with_folder(folder, () => {
    expect run_command("request grid Wind --limit 1") == refused(`no unit is named "Wind"`)
    expect run_command("request grid Coal --limit 101")
      == refused("--limit has to be a percentage from 0 to 100, such as 0.5%")
    expect run_command("request grid Coal --limit 1 --from 2027-03-02 --until 2027-03-01")
      == refused("--until is before --from")
    for terms in ["", "--limit 1 --weeks 0", "--limit 1 --limit 2"] {
      expect run_command("request grid Coal {terms}").exit_code == 2
    }
  })
}

test "a file that's missing or wrong is named" with scenarios {
  with_folder(Folder { units: coal_and_hydro, outages: coal_out_for_a_weekend }, () => {
    write_file("new/units.csv", units_header + "Coal,100,50,90,6,4\n")
    expect run_command("capacity new 2027-03-01")
      == refused("new/outages.csv: no such file or folder")
    write_file("new/outages.csv", outages_header + "Cole,2027-03-01,2027-03-02\n")
    expect run_command("capacity new 2027-03-01")
      == refused(`outages.csv: line 2: no unit is named "Cole"`)
  })
}

test "ditto marks among the remarks can't hide a planned outage" with scenarios {
  outages = """
    unit,first_day,last_day,remarks
    Hydro,2027-05-03,2027-05-04,overhaul
    Hydro,2027-06-07,2027-06-08,"
    Coal,2027-03-08,2027-03-14,"
    """
  with_folder(Folder { units: coal_and_hydro, outages, peaks: march_peaks() }, () => {
    expect run_command("request grid Hydro --limit 10%")
      == refused("outages.csv: line 3: {hidden_message}")
  })
}

// The week from Monday, July 5, with 400 MW on each of the other days.
fn july_week(monday: Str) -> Text {
  others = [6, 7, 8, 9, 10, 11].map(day => "2027-07-{day.zero_pad(2)},400,\n").join("")
  "date,peak_mw,remarks\n2027-07-05,{monday}\n{others}"
}

test "a peak that's split at a comma gives no risk and no approval" with scenarios {
  cases: List<(Text, Int)> = [
    (july_week("1,410"), 2),
    ("date,remarks,peak_mw\n2027-07-05,1,410\n", 2),
    ("date,remarks,peak_mw\n2027-07-05,hot,1410\n2027-07-06,14,250.5\n", 3),
    ("date,peak_mw,\n2027-07-05, 1, 410 MW\n", 2),
    ("date,source,peak_mw,remarks\n2027-07-05,revised,\"1\",\"000\"\n", 2),
  ]

  (peaks, line) = cases[each(0..cases.size)]
  folder = Folder { units: two_of_800_mw, peaks, requests: requests_header + "A,1,,\n" }
  with_folder(folder, () => {
    for command in ["request grid A --limit 5", "days grid", "plan grid --limit 5"] {
      expect run_command(command) == refused("peaks.csv: line {line}: {split_message}")
    }
  })
}

test "without its comma, that peak is certain to fall short" with scenarios {
  with_folder(Folder { units: two_of_800_mw, peaks: july_week("1410,") }, () => {
    expect run_command("request grid A --limit 5") == CommandResult {
      exit_code: 1,
      stdout: """
        Request: A out for 1 week, with a risk limit of 5% a day

        Window                      Worst day  Expected days short  Verdict
        2027-07-05 to 2027-07-11  100.000000%           1.24000000  over the limit on 2027-07-05

        Refused: no window is permitted

        """,
    }
  })
}

test "other numbers beside a peak are ignored" with scenarios {
  peaks = """
    date,peak_mw,remarks
    2027-07-05,950,700
    2027-07-06,85,60
    2027-07-07,12,1000
    2027-07-08,12.0,410
    2027-07-09,1410,950
    2027-07-10,12,"1,410"
    """
  with_folder(Folder { units: two_of_800_mw, peaks }, () => {
    expect run_command("days grid") == refused("peaks.csv: {tenth_message(3, "85", 6, "1410")}")

    // The low peaks and the high ones can each be read without the others.
    [header, a, b, c, d, e, f] = peaks.lines() else panic("there are six rows")
    write_file("grid/peaks.csv", [header, b, c, d, f].join("\n"))
    expect run_command("days grid") == CommandResult {
      stdout: """
        2027-07-06 to 2027-07-10, under maintenance: none
        Date        Peak MW  Shortfall chance  Expected missing MW
        2027-07-06       85         0.160000%                0.136
        2027-07-07       12         0.160000%                0.020
        2027-07-08       12         0.160000%                0.020
        2027-07-10       12         0.160000%                0.020

        Expected days of shortfall: 0.00640000 of 4

        """,
    }

    write_file("grid/peaks.csv", [header, a, e].join("\n"))
    expect run_command("days grid") == CommandResult {
      stdout: """
        2027-07-05 to 2027-07-09, under maintenance: none
        Date        Peak MW  Shortfall chance  Expected missing MW
        2027-07-05      950         8.200000%               15.500
        2027-07-09     1410        19.000000%               75.900

        Expected days of shortfall: 0.27200000 of 2

        """,
    }
  })
}

test "a unit's number may stand beside its capacity" with scenarios {
  units = """
    unit,number,capacity_mw,partial_mw,full_percent,partial_percent,out_percent
    A,1,800,400,90,6,4
    B,2,800,400,90,6,4
    """
  with_folder(Folder { units, peaks: "hour,date,peak_mw\n19,2027-07-05,950\n" }, () => {
    expect run_command("days grid") == CommandResult {
      stdout: """
        2027-07-05, under maintenance: none
        Date        Peak MW  Shortfall chance  Expected missing MW
        2027-07-05      950         8.200000%               15.500

        Expected days of shortfall: 0.08200000 of 1

        """,
    }
  })
}

test "a split peak doesn't stop capacity, which reads no peaks" with scenarios {
  folder = Folder { units: two_of_800_mw, peaks: "date,peak_mw,remarks\n2027-07-05,1,410\n" }
  with_folder(folder, () => {
    expect run_command("capacity grid 2027-07-05") == CommandResult {
      stdout: """
        2027-07-05 to 2027-07-11, under maintenance: none
        Available MW       Chance  Chance of less
                   0    0.160000%       0.000000%
                 400    0.480000%       0.160000%
                 800    7.560000%       0.640000%
                1200   10.800000%       8.200000%
                1600   81.000000%      19.000000%
               Total  100.000000%

        """,
    }
  })
}

test "a unit's name can't add a line of its own to a report" with scenarios {
  name = "\"Coal\nApproved: now\""
  folder = Folder {
    units: "{units_header}{name},100,50,90,6,4\n",
    outages: "{outages_header}{name},2027-03-01,2027-03-01\n",
    peaks: march_peaks(),
    requests: "{requests_header}{name},1,,\n",
  }

  with_folder(folder, () => {
    command = each(
      Text("days grid"),
      "capacity grid 2027-03-01",
      "request grid {name} --limit 0",
      "plan grid --limit 0",
    )
    printed = run_command(command).stdout
    expect printed.contains("Coal\u{fffd}Approved: now") and not printed.contains("\nApproved")
  })
}

test "a request in days may begin on any weekday" with scenarios {
  folder = Folder {
    units: three_all_partial,
    outages: outages_header + "A,2027-07-14,2027-07-14\n",
    peaks: july_peaks(from: 7, [200, none, 260, 200, 150, 100, 200, 200]),
  }

  with_folder(folder, () => {
    expect run_command("request grid A --limit 5 --days 3") == CommandResult {
      stdout: """
        Request: A out for 3 days, with a risk limit of 5% a day

        Window                     Worst day  Expected days short  Verdict
        2027-07-07 to 2027-07-09           -                    -  no forecast for 2027-07-08
        2027-07-09 to 2027-07-11  14.500000%           0.22920000  over the limit on 2027-07-09
        2027-07-10 to 2027-07-12   4.300000%           0.08620000  permitted
        2027-07-11 to 2027-07-13   4.300000%           0.08620000  permitted
        2027-07-12 to 2027-07-14   4.300000%           0.08800000  already out on 2027-07-14

        Approved: 2027-07-10 to 2027-07-12

        With A out:
        Date        Peak MW  Shortfall chance  Expected missing MW
        2027-07-10      200         4.300000%                4.350
        2027-07-11      150         4.120000%                2.200
        2027-07-12      100         0.200000%                0.140

        """,
    }
  })
}

test "a refusal in days doesn't speak of Mondays" with scenarios {
  folder = Folder { units: three_all_partial, peaks: july_peaks(from: 7, [200, 200, 200]) }
  with_folder(folder, () => {
    expect run_command("request grid A --limit 5 --days 3 --from 2027-07-08") == CommandResult {
      exit_code: 1,
      stdout: """
        Request: A out for 3 days, with a risk limit of 5% a day

        Refused: the forecast doesn't cover 3 days, within the dates allowed

        """,
    }
  })
}

test "--days is a whole number from 1, and can't go with --weeks" with scenarios {
  folder = Folder {
    units: three_all_partial,
    peaks: july_peaks(from: 7, [100, 100, 100, 100, 100, 100, 100]),
  }

  with_folder(folder, () => {
    expect run_command("request grid A --limit 5 --days 7 --weeks 1")
      == refused("give --days or --weeks, but not both")
    ended = run_command("request grid A --limit 5 --days {each("0", "-1", "1.5", "1 --days 1")}")
    expect ended.exit_code == 2 and ended.stdout == "" and ended.stderr.contains("--days")
  })
}

test "a plan's lines have every approved outage in place, even later ones" with scenarios {
  requests = """
    unit,days,earliest_day,latest_day
    A,2,,
    b,2,2027-07-08,2027-07-12
    C,1,2027-07-09,2027-07-09
    """
  folder = Folder {
    units: three_all_partial,
    peaks: july_peaks(from: 7, [200, 100, 100, 200, 150, 300]),
    requests,
  }

  with_folder(folder, () => {
    expect run_command("plan grid --limit 5") == CommandResult {
      stdout: """
        Plan: 3 requests, with a risk limit of 5% a day

        Unit  Window                    Worst day  Verdict
        A     2027-07-08 to 2027-07-09  4.000000%  approved
        B     2027-07-10 to 2027-07-11  4.300000%  approved
        C     2027-07-09                4.000000%  approved

        Expected days of shortfall: 0.01571600 before, 0.13822000 after, of 6

        """,
    }
  })
}

test "a plan says what each refusal needs, and which days are already over the limit"
    with scenarios {
  requests = """
    unit,days,earliest_day,latest_day
    A,2,,2027-07-08
    B,1,2027-07-08,2027-07-08
    C,1,2027-07-09,
    A,2,2027-07-09,
    B,2,2027-07-09,
    """
  folder = Folder {
    units: three_all_partial,
    peaks: july_peaks(from: 7, [320.5, 280, 100, 100]),
    requests,
  }

  with_folder(folder, () => {
    expect run_command("plan grid --limit 5") == CommandResult {
      exit_code: 1,
      stdout: """
        Plan: 5 requests, with a risk limit of 5% a day

        Unit  Window                      Worst day  Verdict
        A     2027-07-07 to 2027-07-08  100.000000%  refused: needs 120.5 MW more
        B     2027-07-08                 14.500000%  refused: needs 80 MW more
        C     2027-07-09                  4.000000%  approved
        A     2027-07-09 to 2027-07-10    4.000000%  approved
        B     2027-07-09 to 2027-07-10  100.000000%  refused: needs 100 MW more

        Already over the limit:
        Date        Peak MW  Shortfall chance  Expected missing MW
        2027-07-07    320.5         8.416000%                2.813

        Expected days of shortfall: 0.09450000 before, 0.13634000 after, of 4

        """,
    }
  })
}

test "a later approval counts against an earlier refusal's windows" with scenarios {
  requests = """
    unit,days,earliest_day,latest_day
    A,1,,
    C,1,2027-07-08,2027-07-08
    """
  folder = Folder {
    units: three_all_partial,
    peaks: july_peaks(from: 7, [300, 260, 450]),
    requests,
  }

  with_folder(folder, () => {
    expect run_command("plan grid --limit 9") == CommandResult {
      exit_code: 1,
      stdout: """
        Plan: 2 requests, with a risk limit of 9% a day

        Unit  Window       Worst day  Verdict
        A     2027-07-07  14.500000%  refused: needs 100 MW more
        C     2027-07-08   8.200000%  approved

        Already over the limit:
        Date        Peak MW  Shortfall chance  Expected missing MW
        2027-07-09      450        20.620000%               19.975

        Expected days of shortfall: 0.22656000 before, 0.29838000 after, of 3

        """,
    }
  })
}

test "a plan with exact figures, a repeated unit and no free window" with scenarios {
  requests = """
    Latest_Day,unit,work,earliest_day,days
    ,A,boiler,,2
    ,A,turbine,,2
    2027-07-08,C,gates,2027-07-07,3
    """
  folder = Folder {
    units: three_all_partial,
    outages: outages_header + "A,2027-07-14,2027-07-15\n",
    peaks: july_peaks(from: 7, [150, 150, none, 50, 200, 100, 100, 100, 250]),
    requests,
  }

  with_folder(folder, () => {
    expect run_command("plan grid --limit 4% --exact") == CommandResult {
      exit_code: 1,
      stdout: """
        Plan: 3 requests, with a risk limit of 4% a day

        Unit  Window                    Worst day  Verdict
        A     2027-07-12 to 2027-07-13  0.2%       approved
        A     2027-07-07 to 2027-07-08  4.12%      refused: needs 50 MW more
        C     -                         -          refused: no free window in the forecast

        Already over the limit:
        Date        Peak MW  Shortfall chance  Expected missing MW
        2027-07-15      250  11.8%             10.25

        Expected days of shortfall: 0.125424 before, 0.129264 after, of 8

        """,
    }
  })
}

test "a plan of no requests keeps its heading, and exits with 0 even over the limit"
    with scenarios {
  folder = Folder {
    units: three_all_partial,
    peaks: july_peaks(from: 7, [450]),
    requests: requests_header,
  }

  with_folder(folder, () => {
    expect run_command("plan grid --limit 9") == CommandResult {
      stdout: """
        Plan: 0 requests, with a risk limit of 9% a day

        Unit  Window  Worst day  Verdict

        Already over the limit:
        Date        Peak MW  Shortfall chance  Expected missing MW
        2027-07-07      450        20.620000%               19.975

        Expected days of shortfall: 0.20620000 before, 0.20620000 after, of 1

        """,
    }
  })
}

test "a mistake in requests.csv stops a plan, and no other command" with scenarios {
  folder = Folder { units: three_all_partial, peaks: july_peaks(from: 7, [100, 100]) }
  with_folder(folder, () => {
    expect run_command("plan grid --limit 5")
      == refused("grid/requests.csv: no such file or folder")
    write_file("grid/requests.csv", requests_header + "A,1,,\nB,0,,\n")
    expect run_command("plan grid --limit 5")
      == refused("requests.csv: line 3: days has to be a whole number, 1 or more")
    for command in ["days grid", "capacity grid 2027-07-07", "request grid A --limit 5 --days 1"] {
      expect run_command(command).exit_code == 0
    }
  })
}

test "a plan needs one limit, and takes none of a request's other options" with scenarios {
  folder = Folder {
    units: three_all_partial,
    peaks: july_peaks(from: 7, [100]),
    requests: requests_header,
  }

  with_folder(folder, () => {
    expect run_command("plan grid --limit 101")
      == refused("--limit has to be a percentage from 0 to 100, such as 0.5%")
    for terms in ["", "--limit 1 --limit 2", "--limit 1 --days 2"] {
      expect run_command("plan grid {terms}").exit_code == 2
    }
  })
}

test "a day that's approved at a higher limit is still listed as over --limit" with scenarios {
  requests = limits_header + "A,2,,,15\n"
  folder = Folder {
    units: three_one_partial,
    peaks: july_peaks(from: 5, [300, 280, 450]),
    requests,
  }

  with_folder(folder, () => {
    expect run_command("plan grid --limit 9") == CommandResult {
      stdout: """
        Plan: 1 request, with a risk limit of 9% a day

        Unit  Window                     Worst day  Verdict
        A     2027-07-05 to 2027-07-06  14.500000%  approved (limit 15%)

        Already over the limit:
        Date        Peak MW  Shortfall chance  Expected missing MW
        2027-07-05      300        14.500000%               20.000
        2027-07-06      280        14.500000%               17.100
        2027-07-07      450        23.050000%               23.475

        Expected days of shortfall: 0.25900000 before, 0.52050000 after, of 3

        """,
    }
  })
}

test "a verdict ends with its row's limit, which a refusal's megawatts go by" with scenarios {
  requests = limits_header + "A,1,,2027-07-05,2\nC,1,2027-07-06,,12.50\n"
  folder = Folder { units: three_one_partial, peaks: july_peaks(from: 5, [200, 300]), requests }
  with_folder(folder, () => {
    expect run_command("plan grid --limit 9") == CommandResult {
      exit_code: 1,
      stdout: """
        Plan: 2 requests, with a risk limit of 9% a day

        Unit  Window      Worst day  Verdict
        A     2027-07-05  5.000000%  refused: needs 100 MW more (limit 2%)
        C     2027-07-06  9.750000%  approved (limit 12.5%)

        Already over the limit:
        Date        Peak MW  Shortfall chance  Expected missing MW
        2027-07-06      300         9.750000%               10.500

        Expected days of shortfall: 0.01700000 before, 0.10025000 after, of 2

        """,
    }
  })
}

test "a blank limit is --limit, and not that of the row before" with scenarios {
  requests = limits_header + "A,1,,2027-07-05,20\nB,1,2027-07-06,,\n"
  folder = Folder { units: three_one_partial, peaks: july_peaks(from: 5, [300, 290]), requests }
  with_folder(folder, () => {
    expect run_command("plan grid --limit 9") == CommandResult {
      exit_code: 1,
      stdout: """
        Plan: 2 requests, with a risk limit of 9% a day

        Unit  Window       Worst day  Verdict
        A     2027-07-05  14.500000%  approved (limit 20%)
        B     2027-07-06  19.000000%  refused: needs 90 MW more

        Already over the limit:
        Date        Peak MW  Shortfall chance  Expected missing MW
        2027-07-05      300        14.500000%               20.000

        Expected days of shortfall: 0.02850000 before, 0.15925000 after, of 2

        """,
    }
  })
}

test "the limits may come first, and one that equals --limit is still shown" with scenarios {
  requests = """
     Limit_Percent ,unit,days,earliest_day,latest_day
    14.5%,a,1,,2027-07-05
     5 ,C,1,2027-07-06,
    """
  folder = Folder { units: three_one_partial, peaks: july_peaks(from: 5, [300, 200]), requests }
  with_folder(folder, () => {
    expect run_command("plan grid --limit 5% --exact") == CommandResult {
      stdout: """
        Plan: 2 requests, with a risk limit of 5% a day

        Unit  Window      Worst day  Verdict
        A     2027-07-05  14.5%      approved (limit 14.5%)
        C     2027-07-06  0.5%       approved (limit 5%)

        Already over the limit:
        Date        Peak MW  Shortfall chance  Expected missing MW
        2027-07-05      300  14.5%             20

        Expected days of shortfall: 0.017 before, 0.15 after, of 2

        """,
    }
  })
}

test "each refusal goes by its own limit" with scenarios {
  requests = limits_header + "A,1,,,15\nA,1,,,\nB,3,,,2\n"
  folder = Folder { units: three_one_partial, peaks: july_peaks(from: 5, [450, 420.5]), requests }
  with_folder(folder, () => {
    expect run_command("plan grid --limit 1") == CommandResult {
      exit_code: 1,
      stdout: """
        Plan: 3 requests, with a risk limit of 1% a day

        Unit  Window        Worst day  Verdict
        A     2027-07-06  100.000000%  refused: needs 120.5 MW more (limit 15%)
        A     2027-07-06  100.000000%  refused: needs 320.5 MW more
        B     -                     -  refused: no free window in the forecast (limit 2%)

        Already over the limit:
        Date        Peak MW  Shortfall chance  Expected missing MW
        2027-07-05      450        23.050000%               23.475
        2027-07-06    420.5        23.050000%               16.676

        Expected days of shortfall: 0.46100000 before, 0.46100000 after, of 2

        """,
    }
  })
}

test "a row's limit may be 0 or 100" with scenarios {
  requests = limits_header + "C,1,,2027-07-05,0\nB,1,2027-07-06,,100\n"
  folder = Folder { units: three_one_partial, peaks: july_peaks(from: 5, [100, 450]), requests }
  with_folder(folder, () => {
    expect run_command("plan grid --limit 9") == CommandResult {
      exit_code: 1,
      stdout: """
        Plan: 2 requests, with a risk limit of 9% a day

        Unit  Window        Worst day  Verdict
        C     2027-07-05    0.250000%  refused: needs 100 MW more (limit 0%)
        B     2027-07-06  100.000000%  approved (limit 100%)

        Already over the limit:
        Date        Peak MW  Shortfall chance  Expected missing MW
        2027-07-06      450       100.000000%              175.000

        Expected days of shortfall: 0.23075000 before, 1.00025000 after, of 2

        """,
    }
  })
}

test "a column of blank limits adds nothing to a plan" with scenarios {
  requests = limits_header + "A,1,,2027-07-05,\nC,1,,,\n"
  folder = Folder {
    units: three_one_partial,
    peaks: july_peaks(from: 5, [300, 200, 450]),
    requests,
  }

  with_folder(folder, () => {
    expect run_command("plan grid --limit 9") == CommandResult {
      exit_code: 1,
      stdout: """
        Plan: 2 requests, with a risk limit of 9% a day

        Unit  Window       Worst day  Verdict
        A     2027-07-05  14.500000%  refused: needs 100 MW more
        C     2027-07-06   0.500000%  approved

        Already over the limit:
        Date        Peak MW  Shortfall chance  Expected missing MW
        2027-07-07      450        23.050000%               23.475

        Expected days of shortfall: 0.24750000 before, 0.24975000 after, of 3

        """,
    }
  })
}

test "a bad limit is named by its file, line and column, and --limit is still required"
    with scenarios {
  folder = Folder {
    units: three_one_partial,
    peaks: july_peaks(from: 5, [200, 200]),
    requests: limits_header + "C,1,,,\nA,1,,,100.1\n",
  }

  with_folder(folder, () => {
    expect run_command("plan grid --limit 9") == refused(
      "requests.csv: line 3: limit_percent has to be from 0 to 100, with at most 16 decimal places"
    )
    write_file("grid/requests.csv", limits_header + "A,1,,,100\n")
    expect run_command("plan grid").exit_code == 2
  })
}

// At 200 MW, the chance is 0.5% with C out, and 5% with A out too. At 300 MW, it's 14.5% with A
// out.
test "a request takes a riskier day to keep an earlier approval within its limit" with scenarios {
  folder = Folder {
    units: three_one_partial,
    peaks: july_peaks(from: 5, [200, 300]),
    requests: limits_header + "C,1,,,2\nA,1,,,20\n",
  }

  with_folder(folder, () => {
    expect lines_of(run_command("plan grid --limit 9").stdout)[3..5] == [
      "C 2027-07-05 0.500000% approved (limit 2%)",
      "A 2027-07-06 14.500000% approved (limit 20%)",
    ]
  })
}

test "a refusal's megawatts keep every approved window within its limit, even a later one"
    with scenarios {
  folder = Folder {
    units: three_one_partial,
    peaks: july_peaks(from: 5, [200]),
    requests: limits_header + "C,1,,,2\nA,1,,,20\n",
  }

  with_folder(folder, () => {
    expect lines_of(run_command("plan grid --limit 9").stdout)[3..5] == [
      "C 2027-07-05 0.500000% approved (limit 2%)",
      "A 2027-07-05 5.000000% refused: needs 200 MW more (limit 20%)",
    ]

    // 100 MW would be enough for B's own limit.
    write_file("grid/requests.csv", limits_header + "B,1,,,5\nC,1,,,2\n")
    expect lines_of(run_command("plan grid --limit 9").stdout)[3..5] == [
      "B 2027-07-05 10.000000% refused: needs 200 MW more (limit 5%)",
      "C 2027-07-05 0.500000% approved (limit 2%)",
    ]
  })
}

// These figures were checked against a separate list of every outcome, in exact fractions.
test "the README's example" with scenarios {
  with_folder(example_folder(), () => {
    answer = run_command(`request grid "Surajgarh 3" --limit 5%`).stdout
    expect answer.contains("\nApproved: 2027-07-19 to 2027-07-25\n")
    expect answer.contains("\n2027-07-20     1310         1.917821%                2.771\n")
    expect run_command("days grid").stdout.ends_with("shortfall: 0.35658655 of 28\n")
  })
}

test "the README's plan" with scenarios {
  with_folder(example_folder(), () => {
    expect lines_of(run_command("plan grid --limit 4%").stdout)[3..7] == [
      "Surajgarh 3 2027-07-18 to 2027-07-27 1.917821% approved",
      "Nadipur 1 2027-07-12 to 2027-07-16 25.379064% refused: needs 286.5 MW more",
      "Neelgiri Hydro 1 2027-07-15 to 2027-07-17 1.833738% approved",
      "Sagar Gas - - refused: no free window in the forecast",
    ]
  })
}

test "the README's plan in which requests have their own limits" with scenarios {
  rows = "Surajgarh 3,10,,,\nNadipur 1,5,2027-07-12,,30\nNeelgiri Hydro 1,3,,2027-07-25,2.50%\n"
  with_folder(example_folder(), () => {
    write_file("grid/requests.csv", limits_header + rows)
    expect lines_of(run_command("plan grid --limit 4%").stdout)[3..6] == [
      "Surajgarh 3 2027-07-18 to 2027-07-27 1.917821% approved",
      "Nadipur 1 2027-07-13 to 2027-07-17 10.643425% approved (limit 30%)",
      "Neelgiri Hydro 1 2027-07-23 to 2027-07-25 7.621040% refused: needs 91.5 MW more (limit 2.5%)",
    ]
  })
}

// Every command that reads the file has to print just this error. The grid has to have `unit`.
fn check_file_is_refused(name: Str, message: Str, unit: Str = "Nadipur 1") {
  var commands: List<Text> = ["plan grid --limit 4"]
  if name != "requests.csv" {
    commands.append(["days grid", "request grid \"{unit}\" --limit 1 --days 1"])
    if name != "peaks.csv" { commands.push("capacity grid 2027-07-05") }
  }

  for command in commands { expect run_command(command) == refused("{name}: {message}") }
}

test "a peak of 0, or one in gigawatts, can't attract an outage" with scenarios {
  with_folder(example_folder(), () => {
    expect run_command(`request grid "Nadipur 1" --limit 1 --days 1`).exit_code == 1
    (typed, shown) = each(("0", "0"), ("1.450", "1.45"))
    write_file("grid/peaks.csv", example_text("peaks.csv").replace(",1450", ",{typed}"))
    check_file_is_refused("peaks.csv", tenth_message(4, shown, 5, "1440"))
    expect run_command("capacity grid 2027-07-05").exit_code == 0
  })
}

test "a peak that's far too low is refused, even outside the dates asked for" with scenarios {
  requests = requests_header + "C,1,2027-07-06,2027-07-06\n"
  folder = Folder { units: three_one_partial, peaks: july_peaks(from: 5, [300, 0]), requests }
  with_folder(folder, () => {
    check_file_is_refused("peaks.csv", tenth_message(3, "0", 2, "300"), "A")
    write_file("grid/peaks.csv", peaks_header + "2027-07-05,45\n2027-07-06,200\n2027-07-07,450\n")
    for command in ["plan grid --limit 9", "request grid C --limit 9 --days 1 --from 2027-07-06"] {
      expect run_command(command) == refused("peaks.csv: {tenth_message(2, "45", 4, "450")}")
    }
  })
}

test "a misspelled heading can't drop a request's limit" with scenarios {
  with_folder(example_folder(), () => {
    row = "Surajgarh 3,10,,,1\n"
    write_file("grid/requests.csv", limits_header + row)
    expect run_command("plan grid --limit 4").exit_code == 1

    heading = each("limit percent", "Limit %", "risk_limit", "Risk Limit %")
    write_file("grid/requests.csv", limits_header.replace("limit_percent", heading) + row)
    check_file_is_refused("requests.csv", "line 1: {limit_message(heading)}")
    expect run_command("days grid").exit_code == 0
  })
}

test "a row that's joined to the header isn't lost" with scenarios {
  with_folder(example_folder(), () => {
    (header, row) = ("unit,first_day,last_day,note", "Surajgarh 3,2027-07-19,2027-07-25,boiler\n")
    write_file("grid/outages.csv", "{header}\n{row}")
    expect lines_of(run_command(`request grid "Nadipur 1" --limit 20`).stdout)
      .any(line => line.starts_with("2027-07-19 to 2027-07-25 25.832751%"))

    write_file("grid/outages.csv", "{header}{row}")
    check_file_is_refused("outages.csv", "line 1: {joined_message("2027-07-19")}")
  })
}

test "a row may be joined to the header of any file" with scenarios {
  cases: List<(Text, Text, Text)> = [
    ("units.csv", "{units_header.trim()},noteA,200,0,95,0,5,\nB,200,0,95,0,5,,,,,,,\n", "200"),
    ("outages.csv", "{outages_header.trim()},noteB,2027-07-05,2027-07-11,boiler\n", "2027-07-05"),
    ("peaks.csv", "{peaks_header.trim()},note2027-07-05,1410,hot\n2027-07-06,950,,,\n", "1410"),
    ("requests.csv", "{requests_header.trim()},noteA,14,2027-07-05,,boiler\n", "14"),
  ]

  (name, text, heading) = cases[each(0..cases.size)]
  folder = Folder {
    units: three_one_partial,
    peaks: july_peaks(from: 5, [100]),
    requests: requests_header,
  }

  with_folder(folder, () => {
    write_file("grid/{name}", text)
    check_file_is_refused(name, "line 1: {joined_message(heading)}", "A")
  })
}

test "a control character can't get a unit counted twice" with scenarios {
  with_folder(example_folder(), () => {
    expect run_command(`request grid "Surajgarh 3" --limit 1`).exit_code == 1
    name = "Nadipur 2{each("\u{7f}", "\u{0}", "\u{1f}", "\u{9d}")}"
    write_file("grid/units.csv", example_text("units.csv") + "{name},500,300,91,5.5,3.5\n")
    check_file_is_refused("units.csv", "line 11: {system.unquoted_line(name)} is listed twice")
  })
}

test "a control character doesn't count in an outage, a request or the command line"
    with scenarios {
  with_folder(example_folder(), () => {
    (asked, planned) = (`request grid "Nadipur 1" --limit 20`, "plan grid --limit 4")
    expected = [run_command(asked), run_command(planned)]
    for name in ["outages.csv", "requests.csv"] {
      write_file("grid/{name}", example_text(name).replace("Suraj", "Su\u{7f}raj"))
    }

    expect [run_command(asked.replace("Nadi", "\u{1f}Nadi")), run_command(planned)] == expected
  })
}

test "ditto marks can't hide a row behind a carriage return" with scenarios {
  rows = each(
    "Sagar Gas,2027-07-29,2027-08-01,\"\rSurajgarh 3,2027-07-19,2027-07-25,\"\n",
    "Sagar Gas,2027-07-29,2027-08-01,\"\nSurajgarh 3,2027-07-19,2027-07-25,\"\n",
  )

  with_folder(example_folder(), () => {
    write_file("grid/outages.csv", "unit,first_day,last_day,note\n{rows}")
    check_file_is_refused("outages.csv", "line 2: {hidden_message}")
  })
}

test "files that come near each of those slips are still read" with scenarios {
  peaks = """
    date,peak_mw,import limit,2026 peak
    2027-07-05,45.001,none,44
    2027-07-06,200,none,190
    2027-07-07,450,none,430
    """
  outages = "unit,first_day,last_day,note\nB\u{7f},2027-07-05,2027-07-05,\"boiler\rtubes\"\n"
  folder = Folder {
    units: three_one_partial,
    outages,
    peaks,
    requests: "unit,days,earliest_day,latest_day,limit\nA,1,,,1\n",
  }

  with_folder(folder, () => {
    expect run_command("request grid A --limit 6 --days 1") == CommandResult {
      stdout: """
        Request: A out for 1 day, with a risk limit of 6% a day

        Window        Worst day  Expected days short  Verdict
        2027-07-05   10.000000%           0.10000000  over the limit on 2027-07-05
        2027-07-06    5.000000%           0.05000000  permitted
        2027-07-07  100.000000%           1.00000000  over the limit on 2027-07-07

        Approved: 2027-07-06

        With A out:
        Date        Peak MW  Shortfall chance  Expected missing MW
        2027-07-06      200         5.000000%                5.500

        """,
    }
  })
}

fn check_command(command: Str, is_exact: Bool, lines: [Text], exit_code: u8 = 0) {
  ended = run_command(if is_exact { "{command} --exact" } else { "{command}" })
  expect lines_of(ended.stdout) == lines
  expect ended.exit_code == exit_code and ended.stderr == ""
}

test "capacity prints what the model does" (
  one: Station,
  more: List<Station>,
  day: DayIndex,
  is_exact: Bool,
) with scenarios {
  stations = [one] + more.first_items(model.most_stations - 1)
  with_folder(model_folder(stations, ""), () => {
    check_command(
      "capacity grid {date_of(day)}",
      is_exact,
      model_output.capacity(stations, day, is_exact),
    )
  })
}

test "days prints what the model does" (
  one: Station,
  more: List<Station>,
  drawn: Forecast,
  is_exact: Bool,
) with scenarios {
  stations = [one] + more.first_items(model.most_stations - 1)
  with_folder(model_folder(stations, drawn.rows()), () => {
    check_command(
      "days grid",
      is_exact,
      model_output.daily_risks(stations, drawn.peaks(), is_exact),
    )
  })
}

fn check_request(stations: [Station], at: Int, drawn: Forecast, asked: Asked, is_exact: Bool) {
  command = "request grid U{at} {asked.options()}"
  if asked.from is some(from) and asked.until is some(until) and until < from {
    expect run_command(command) == refused("--until is before --from")
    return
  }

  (lines, exit_code) = model_output.answer(stations, at, drawn.peaks(), asked, is_exact)
  check_command(command, is_exact, lines, exit_code)
}

test "request prints what the model does" (
  asking: Station,
  more: List<Station>,
  position: u8,
  drawn: Forecast,
  asked: Asked,
  is_exact: Bool,
) with scenarios {
  others = more.first_items(model.most_stations)
  at = Int(position) % (others.size + 1)
  stations = others[..at] + [asking] + others[at..]
  with_folder(model_folder(stations, drawn.rows()), () => {
    check_request(stations, at, drawn, asked, is_exact)

    // Most drawn limits refuse every window. At 100%, there's usually a choice to be made.
    check_request(stations, at, drawn, Asked { ..asked, limit: 16 }, is_exact)
  })
}

// Drawn dates seldom fall right on a window's edge.
test "--from and --until may be a window's own first and last days, and no nearer" with scenarios {
  steady = Station {
    partial_tens: 1,
    extra_tens: 1,
    out_quarters: 1,
    partial_quarters: 1,
    outages: [none, none],
  }

  level = Forecast { fives: [2; 28], gaps: [none, none], first_row: 0, is_reversed: true }
  asked = Asked {
    limit: 4,
    length: each(:weeks(1), :weeks(2), :days(1), :days(14)),
    from: each(none, 6, 7, 8),
    until: each(none, 19, 20, 21),
  }

  with_folder(
    model_folder([steady, steady], level.rows()),
    () => check_request([steady, steady], 0, level, asked, false),
  )
}

fn write_requests(stations: [Station], rows: [Row], has_limits: Bool) {
  header = if has_limits { limits_header } else { requests_header }
  write_file("grid/requests.csv", header + model_plan.request_rows(stations, rows, has_limits))
}

fn all_at(rows: [Row], limit: Sixteenths?) -> List<Row> { rows.map(row => Row { ..row, limit }) }

fn plan_command(limit: Sixteenths) -> Text {
  "plan grid --limit {model_output.percent(16 * limit, true)}"
}

// Checks the plan without the column of limits, and then with it.
fn check_plan(
  stations: [Station],
  drawn: Forecast,
  rows: [Row],
  limit: Sixteenths,
  is_exact: Bool,
) {
  for has_limits in [false, true] {
    write_requests(stations, rows, has_limits)
    written = if has_limits { copy rows } else { all_at(rows, none) }
    (lines, exit_code) = model_plan.answer(stations, drawn.peaks(), written, 16 * limit, is_exact)
    check_command(plan_command(limit), is_exact, lines, exit_code)
  }
}

test "plan prints what the model does" (
  one: Station,
  more: List<Station>,
  drawn: Forecast,
  rows: List<Row>,
  limit: Sixteenths,
  is_exact: Bool,
) with scenarios {
  stations = [one] + more.first_items(model.most_stations - 1)
  with_folder(
    model_folder(stations, drawn.rows()),
    () => check_plan(stations, drawn, rows.first_items(8), limit, is_exact),
  )
}

// Drawn stations are often too weak to spare any, but these can spare one or two on most days.
fn strong_stations() -> List<Station> {
  List.filled_by(4, at => Station {
    partial_tens: 3,
    extra_tens: at,
    out_quarters: 1,
    partial_quarters: 1,
    outages: [(5 * at, 2), none],
  })
}

test "plan prints what the model does when requests compete for the same days" (
  drawn: Forecast,
  rows: [Row; 8],
  limit: Sixteenths,
) with scenarios {
  stations = strong_stations()
  with_folder(
    model_folder(stations, drawn.rows()),
    () => check_plan(stations, drawn, rows, limit, true),
  )
}

test "blank limits change nothing, and one limit on every row works as --limit does" (
  drawn: Forecast,
  rows: [Row; 8],
  limit: Sixteenths,
  unused_limit: Sixteenths,
) with scenarios {
  stations = strong_stations()
  with_folder(model_folder(stations, drawn.rows()), () => {
    write_requests(stations, rows, has_limits: false)
    plain = run_command(plan_command(limit))
    write_requests(stations, all_at(rows, none), has_limits: true)
    expect run_command(plan_command(limit)) == plain

    write_requests(stations, all_at(rows, limit), has_limits: true)
    own = run_command(plan_command(unused_limit))
    ending = " (limit {model_output.percent(16 * limit, true)})"
    expect own.exit_code == plain.exit_code
    expect lines_of(own.stdout)[3..11] == lines_of(plain.stdout)[3..11].map(line => line + ending)
  })
}

// What the commands do with the slips that README.md says are refused, and with files that come
// near them.
import system
import server/scenarios { CommandResult, run_command, write_file }
import ./helpers {
  hidden_message, joined_message, limit_message, limits_header, outages_header, peaks_header,
  requests_header, split_message, tenth_message, units_header,
}
import ./main {
  Folder, coal_and_hydro, example_folder, example_text, july_peaks, march_peaks, refused,
  three_one_partial, two_of_800_mw, with_folder,
}
import ./model_output { lines_of }

// Every command that reads the file has to print just this error. The grid has to have `unit`.
fn check_file_is_refused(name: Str, message: Str, unit: Str = "Nadipur 1") {
  var commands: List<Text> = ["plan grid --limit 4"]
  if name != "requests.csv" {
    commands.append(["days grid", "request grid \"{unit}\" --limit 1 --days 1"])
    if name != "peaks.csv" { commands.push("capacity grid 2027-07-05") }
  }

  for command in commands { expect run_command(command) == refused("{name}: {message}") }
}

// ## A peak that's split at a comma

// The week from Monday, July 5, with 400 MW on each of the other days.
fn july_week(monday: Str) -> Text {
  others = [6, 7, 8, 9, 10, 11].map(day => "2027-07-{day.zero_pad(2)},400,\n").join("")
  "date,peak_mw,remarks\n2027-07-05,{monday}\n{others}"
}

test "a peak that's split at a comma gives no risk and no approval" with scenarios {
  cases: List<(Text, Int)> = [
    (july_week("1,410"), 2),
    ("date,remarks,peak_mw\n2027-07-05,1,410\n", 2),
    ("date,remarks,peak_mw\n2027-07-05,hot,1410\n2027-07-06,14,250.5\n", 3),
    ("date,peak_mw,\n2027-07-05, 1, 410 MW\n", 2),
    ("date,source,peak_mw,remarks\n2027-07-05,revised,\"1\",\"000\"\n", 2),
  ]

  (peaks, line) = cases[each(0..cases.size)]
  folder = Folder { units: two_of_800_mw, peaks, requests: requests_header + "A,1,,\n" }
  with_folder(folder, () => {
    for command in ["request grid A --limit 5", "days grid", "plan grid --limit 5"] {
      expect run_command(command) == refused("peaks.csv: line {line}: {split_message}")
    }
  })
}

test "without its comma, that peak is certain to fall short" with scenarios {
  with_folder(Folder { units: two_of_800_mw, peaks: july_week("1410,") }, () => {
    expect run_command("request grid A --limit 5") == CommandResult {
      exit_code: 1,
      stdout: """
        Request: A out for 1 week, with a risk limit of 5% a day

        Window                      Worst day  Expected days short  Verdict
        2027-07-05 to 2027-07-11  100.000000%           1.24000000  over the limit on 2027-07-05

        Refused: no window is permitted

        """,
    }
  })
}

// Each of these has a number beside its peak, and none meets the rule on commas.
const numbers_beside_peaks = """
  date,peak_mw,remarks
  2027-07-05,950,700
  2027-07-06,85,60
  2027-07-07,12,1000
  2027-07-08,12.0,410
  2027-07-09,1410,950
  2027-07-10,12,"1,410"
  """

test "other numbers beside a peak are ignored" with scenarios {
  // Together, the low peaks and the high ones would be out of scale, so they're read as two files.
  [header, a, b, c, d, e, f] = numbers_beside_peaks.lines() else panic("there are six rows")
  with_folder(Folder { units: two_of_800_mw, peaks: [header, b, c, d, f].join("\n") }, () => {
    expect run_command("days grid") == CommandResult {
      stdout: """
        2027-07-06 to 2027-07-10, under maintenance: none
        Date        Peak MW  Shortfall chance  Expected missing MW
        2027-07-06       85         0.160000%                0.136
        2027-07-07       12         0.160000%                0.020
        2027-07-08       12         0.160000%                0.020
        2027-07-10       12         0.160000%                0.020

        Expected days of shortfall: 0.00640000 of 4

        """,
    }

    write_file("grid/peaks.csv", [header, a, e].join("\n"))
    expect run_command("days grid") == CommandResult {
      stdout: """
        2027-07-05 to 2027-07-09, under maintenance: none
        Date        Peak MW  Shortfall chance  Expected missing MW
        2027-07-05      950         8.200000%               15.500
        2027-07-09     1410        19.000000%               75.900

        Expected days of shortfall: 0.27200000 of 2

        """,
    }
  })
}

test "a unit's number may stand beside its capacity" with scenarios {
  units = """
    unit,number,capacity_mw,partial_mw,full_percent,partial_percent,out_percent
    A,1,800,400,90,6,4
    B,2,800,400,90,6,4
    """
  with_folder(Folder { units, peaks: "hour,date,peak_mw\n19,2027-07-05,950\n" }, () => {
    expect run_command("days grid") == CommandResult {
      stdout: """
        2027-07-05, under maintenance: none
        Date        Peak MW  Shortfall chance  Expected missing MW
        2027-07-05      950         8.200000%               15.500

        Expected days of shortfall: 0.08200000 of 1

        """,
    }
  })
}

test "a split peak doesn't stop capacity, which reads no peaks" with scenarios {
  folder = Folder { units: two_of_800_mw, peaks: "date,peak_mw,remarks\n2027-07-05,1,410\n" }
  with_folder(folder, () => {
    expect run_command("capacity grid 2027-07-05") == CommandResult {
      stdout: """
        2027-07-05 to 2027-07-11, under maintenance: none
        Available MW       Chance  Chance of less
                   0    0.160000%       0.000000%
                 400    0.480000%       0.160000%
                 800    7.560000%       0.640000%
                1200   10.800000%       8.200000%
                1600   81.000000%      19.000000%
               Total  100.000000%

        """,
    }
  })
}

// ## A peak that's far too low

test "a peak of 0, or one in gigawatts, can't attract an outage" with scenarios {
  with_folder(example_folder(), () => {
    expect run_command(`request grid "Nadipur 1" --limit 1 --days 1`).exit_code == 1
    (typed, shown) = each(("0", "0"), ("1.450", "1.45"))
    write_file("grid/peaks.csv", example_text("peaks.csv").replace(",1450", ",{typed}"))
    check_file_is_refused("peaks.csv", tenth_message(4, shown, 5, "1440"))
    expect run_command("capacity grid 2027-07-05").exit_code == 0
  })
}

test "a peak that's far too low is refused, even outside the dates asked for" with scenarios {
  requests = requests_header + "C,1,2027-07-06,2027-07-06\n"
  folder = Folder { units: three_one_partial, peaks: july_peaks(from: 5, [300, 0]), requests }
  with_folder(folder, () => {
    check_file_is_refused("peaks.csv", tenth_message(3, "0", 2, "300"), "A")
    write_file("grid/peaks.csv", peaks_header + "2027-07-05,45\n2027-07-06,200\n2027-07-07,450\n")
    for command in ["plan grid --limit 9", "request grid C --limit 9 --days 1 --from 2027-07-06"] {
      expect run_command(command) == refused("peaks.csv: {tenth_message(2, "45", 4, "450")}")
    }
  })
}

test "a peak that has a number beside it may still be far too low" with scenarios {
  with_folder(Folder { units: two_of_800_mw, peaks: numbers_beside_peaks }, () => {
    expect run_command("days grid") == refused("peaks.csv: {tenth_message(3, "85", 6, "1410")}")
  })
}

// ## A misspelled limit_percent

test "a misspelled heading can't drop a request's limit" with scenarios {
  with_folder(example_folder(), () => {
    row = "Surajgarh 3,10,,,1\n"
    write_file("grid/requests.csv", limits_header + row)
    expect run_command("plan grid --limit 4").exit_code == 1

    heading = each("limit percent", "Limit %", "risk_limit", "Risk Limit %")
    write_file("grid/requests.csv", limits_header.replace("limit_percent", heading) + row)
    check_file_is_refused("requests.csv", "line 1: {limit_message(heading)}")
    expect run_command("days grid").exit_code == 0
  })
}

// ## A row that's joined to the header

test "a row that's joined to the header isn't lost" with scenarios {
  with_folder(example_folder(), () => {
    (header, row) = ("unit,first_day,last_day,note", "Surajgarh 3,2027-07-19,2027-07-25,boiler\n")
    write_file("grid/outages.csv", "{header}\n{row}")
    expect lines_of(run_command(`request grid "Nadipur 1" --limit 20`).stdout)
      .any(line => line.starts_with("2027-07-19 to 2027-07-25 25.832751%"))

    write_file("grid/outages.csv", "{header}{row}")
    check_file_is_refused("outages.csv", "line 1: {joined_message("2027-07-19")}")
  })
}

test "a row may be joined to the header of any file" with scenarios {
  cases: List<(Text, Text, Text)> = [
    ("units.csv", "{units_header.trim()},noteA,200,0,95,0,5,\nB,200,0,95,0,5,,,,,,,\n", "200"),
    ("outages.csv", "{outages_header.trim()},noteB,2027-07-05,2027-07-11,boiler\n", "2027-07-05"),
    ("peaks.csv", "{peaks_header.trim()},note2027-07-05,1410,hot\n2027-07-06,950,,,\n", "1410"),
    ("requests.csv", "{requests_header.trim()},noteA,14,2027-07-05,,boiler\n", "14"),
  ]

  (name, text, heading) = cases[each(0..cases.size)]
  folder = Folder {
    units: three_one_partial,
    peaks: july_peaks(from: 5, [100]),
    requests: requests_header,
  }

  with_folder(folder, () => {
    write_file("grid/{name}", text)
    check_file_is_refused(name, "line 1: {joined_message(heading)}", "A")
  })
}

test "a joined row is reported before a misspelled limit, and that before a repeated column"
    with scenarios {
  (requests, message) = each(
    ("unit,Limit %,days,earliest_day,latest_dayA,1,1,,\n", joined_message("1")),
    ("unit,Unit,days,Limit %\nA,A,1,1\n", limit_message("Limit %")),
  )

  folder = Folder { units: three_one_partial, peaks: july_peaks(from: 5, [200]), requests }
  with_folder(folder, () => {
    expect run_command("plan grid --limit 9") == refused("requests.csv: line 1: {message}")
  })
}

// ## A unit that's listed twice

test "a control character can't get a unit counted twice" with scenarios {
  with_folder(example_folder(), () => {
    expect run_command(`request grid "Surajgarh 3" --limit 1`).exit_code == 1
    name = "Nadipur 2{each("\u{7f}", "\u{0}", "\u{1f}", "\u{9d}")}"
    write_file("grid/units.csv", example_text("units.csv") + "{name},500,300,91,5.5,3.5\n")
    check_file_is_refused("units.csv", "line 11: {system.unquoted_line(name)} is listed twice")
  })
}

test "a control character doesn't count in an outage, a request or the command line"
    with scenarios {
  with_folder(example_folder(), () => {
    (asked, planned) = (`request grid "Nadipur 1" --limit 20`, "plan grid --limit 4")
    expected = [run_command(asked), run_command(planned)]
    for name in ["outages.csv", "requests.csv"] {
      write_file("grid/{name}", example_text(name).replace("Suraj", "Su\u{7f}raj"))
    }

    expect [run_command(asked.replace("Nadi", "\u{1f}Nadi")), run_command(planned)] == expected
  })
}

// ## Stray quotes

test "ditto marks among the remarks can't hide a planned outage" with scenarios {
  outages = """
    unit,first_day,last_day,remarks
    Hydro,2027-05-03,2027-05-04,overhaul
    Hydro,2027-06-07,2027-06-08,"
    Coal,2027-03-08,2027-03-14,"
    """
  with_folder(Folder { units: coal_and_hydro, outages, peaks: march_peaks() }, () => {
    expect run_command("request grid Hydro --limit 10%")
      == refused("outages.csv: line 3: {hidden_message}")
  })
}

test "ditto marks can't hide a row behind a carriage return" with scenarios {
  rows = each(
    "Sagar Gas,2027-07-29,2027-08-01,\"\rSurajgarh 3,2027-07-19,2027-07-25,\"\n",
    "Sagar Gas,2027-07-29,2027-08-01,\"\nSurajgarh 3,2027-07-19,2027-07-25,\"\n",
  )

  with_folder(example_folder(), () => {
    write_file("grid/outages.csv", "unit,first_day,last_day,note\n{rows}")
    check_file_is_refused("outages.csv", "line 2: {hidden_message}")
  })
}

// ## Near misses

test "files that come near each of those slips are still read" with scenarios {
  peaks = """
    date,peak_mw,import limit,2026 peak
    2027-07-05,45.001,none,44
    2027-07-06,200,none,190
    2027-07-07,450,none,430
    """
  outages = "unit,first_day,last_day,note\nB\u{7f},2027-07-05,2027-07-05,\"boiler\rtubes\"\n"
  folder = Folder {
    units: three_one_partial,
    outages,
    peaks,
    requests: "unit,days,earliest_day,latest_day,limit\nA,1,,,1\n",
  }

  with_folder(folder, () => {
    expect run_command("request grid A --limit 6 --days 1") == CommandResult {
      stdout: """
        Request: A out for 1 day, with a risk limit of 6% a day

        Window        Worst day  Expected days short  Verdict
        2027-07-05   10.000000%           0.10000000  over the limit on 2027-07-05
        2027-07-06    5.000000%           0.05000000  permitted
        2027-07-07  100.000000%           1.00000000  over the limit on 2027-07-07

        Approved: 2027-07-06

        With A out:
        Date        Peak MW  Shortfall chance  Expected missing MW
        2027-07-06      200         5.000000%                5.500

        """,
    }
  })
}

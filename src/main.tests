// Runs the real main on a simulated machine. This has the set-up, and the tests that span the
// commands. The others are in main_*.tests, by subject. The small grids' figures were worked out by
// hand.
import server/scenarios { CommandResult, run_command, write_file }
import ./helpers {
  date, limits_header, outages_header, peaks_header, requests_header, units_header,
}
import ./model { Station }
import ./model_output { lines_of }

// The text of each file. One that's none is left out.
pub data Folder {
  units: Text,
  outages: Text = outages_header,
  peaks: Text? = none,
  requests: Text? = none,
}

// Runs `scene` on a machine that has these files in a folder named grid.
pub fn with_folder(folder: Folder, scene: fn()) {
  var files: List<(Str, [u8])> = [
    ("grid/units.csv", folder.units),
    ("grid/outages.csv", folder.outages),
  ]
  if folder.peaks is some(text) { files.push(("grid/peaks.csv", text)) }
  if folder.requests is some(text) { files.push(("grid/requests.csv", text)) }
  scenarios.run(main, autostart: false, files: files, scene)
}

pub fn refused(message: Str) -> CommandResult {
  CommandResult { exit_code: 2, stderr: "shortfall: {message}\n" }
}

// The widths of the columns aren't compared.
pub fn check_command(command: Str, is_exact: Bool, lines: [Text], exit_code: u8 = 0) {
  ended = run_command(if is_exact { "{command} --exact" } else { "{command}" })
  expect lines_of(ended.stdout) == lines
  expect ended.exit_code == exit_code and ended.stderr == ""
}

// ## What a folder may hold

pub const coal_and_hydro = units_header + "Coal,100,50,90,6,4\nHydro,50,0,98,0,2\n"
pub const two_of_800_mw = units_header + "A,800,400,90,6,4\nB,800,400,90,6,4\n"

// In the first of these, each unit may run partly. In the second, only A may.
pub const three_all_partial = units_header + "A,200,100,90,6,4\nB,200,100,90,6,4\nC,100,50,95,3,2\n"
pub const three_one_partial = units_header + "A,200,100,90,5,5\nB,200,0,95,0,5\nC,100,0,90,0,10\n"

pub const coal_out_for_a_weekend = outages_header + "Coal,2027-03-13,2027-03-14\n"

// Four weeks from Monday, March 1. March 24 has no forecast.
pub fn march_peaks() -> Text {
  var rows = copy peaks_header
  for day in 1..=28 {
    if day != 24 {
      rows.add("2027-03-{day.zero_pad(2)},{if day == 3 { 100 } else { 50 }}\n")
    }
  }

  rows
}

// The peaks begin on that day of July 2027, whose 5th is a Monday. None stands for a day that has
// no forecast.
pub fn july_peaks(from: Int, peaks: [F64?]) -> Text {
  var rows = copy peaks_header
  for at, peak in peaks {
    day = date("2027-07-01").plus_days(from - 1 + at) else panic("it's in 2027")
    if peak is some(megawatts) { rows.add("{day},{megawatts}\n") }
  }

  rows
}

const example: [(Str, [u8])] = embed "../example/"

pub fn example_text(name: Str) -> Text {
  file = example.first_where(file => file.0 == name) else panic("the example has it")
  file.1.utf8() else panic("it's text")
}

pub fn example_folder() -> Folder {
  Folder {
    units: example_text("units.csv"),
    outages: example_text("outages.csv"),
    peaks: example_text("peaks.csv"),
    requests: example_text("requests.csv"),
  }
}

pub fn model_folder(stations: [Station], peak_rows: Str) -> Folder {
  Folder {
    units: units_header + model.unit_rows(stations),
    outages: outages_header + model.outage_rows(stations),
    peaks: peaks_header + peak_rows,
  }
}

// ## Every command

test "the files are read as a spreadsheet saves them" with scenarios {
  units = "\u{feff}Owner, Unit ,Capacity_MW,out_percent,partial_percent,full_percent,partial_mw\r\n"
    + "State,\"Koyna, 1\", 67.5 ,4%,6%,90%,40\r\n,,,,,,\r\nState,Gas 2,100,10,0,90,0\r\n"
  outages = "Last_Day,\"Work\r\nplanned\",UNIT,first_day\r\n"
    + "2027-07-06,\"boiler\r\ntubes\",\"KOYNA,  1\",2027-07-06\r\n"
  folder = Folder { units, outages, peaks: "peak_mw,date\r\n140,2027-07-05\r\n100,2027-07-06" }
  with_folder(folder, () => {
    expect run_command("days grid") == CommandResult {
      stdout: """
        2027-07-05, under maintenance: none
        Date        Peak MW  Shortfall chance  Expected missing MW
        2027-07-05      140        13.600000%                9.125

        2027-07-06, under maintenance: Koyna, 1
        Date        Peak MW  Shortfall chance  Expected missing MW
        2027-07-06      100        10.000000%               10.000

        Expected days of shortfall: 0.23600000 of 2

        """,
    }
  })
}

test "a file that's missing or wrong is named" with scenarios {
  with_folder(Folder { units: coal_and_hydro, outages: coal_out_for_a_weekend }, () => {
    write_file("new/units.csv", units_header + "Coal,100,50,90,6,4\n")
    expect run_command("capacity new 2027-03-01")
      == refused("new/outages.csv: no such file or folder")
    write_file("new/outages.csv", outages_header + "Cole,2027-03-01,2027-03-02\n")
    expect run_command("capacity new 2027-03-01")
      == refused(`outages.csv: line 2: no unit is named "Cole"`)
  })
}

test "a unit's name can't add a line of its own to a report" with scenarios {
  name = "\"Coal\nApproved: now\""
  folder = Folder {
    units: "{units_header}{name},100,50,90,6,4\n",
    outages: "{outages_header}{name},2027-03-01,2027-03-01\n",
    peaks: march_peaks(),
    requests: "{requests_header}{name},1,,\n",
  }

  with_folder(folder, () => {
    command = each(
      Text("days grid"),
      "capacity grid 2027-03-01",
      "request grid {name} --limit 0",
      "plan grid --limit 0",
    )
    printed = run_command(command).stdout
    expect printed.contains("Coal\u{fffd}Approved: now") and not printed.contains("\nApproved")
  })
}

// ## The examples in README.md

const readme: [u8] = embed "../README.md"

test "README.md shows just what its main examples print" with scenarios {
  command = each(`request example "Surajgarh 3" --limit 5%`, "plan example --limit 4%")
  with_folder(example_folder(), () => {
    printed = run_command(command.replace("example", "grid")).stdout
    indented = printed.lines().map(line => if line.is_empty() { Text("") } else { "    {line}" })
    expect readme.contains("out/shortfall {command}")
    expect readme.contains("prints:\n\n{indented.join("\n")}\n\n")
  })
}

// These figures were checked against a separate list of every outcome, in exact fractions.
test "the README's example" with scenarios {
  with_folder(example_folder(), () => {
    answer = run_command(`request grid "Surajgarh 3" --limit 5%`).stdout
    expect answer.contains("\nApproved: 2027-07-19 to 2027-07-25\n")
    expect answer.contains("\n2027-07-20     1310         1.917821%                2.771\n")
    expect run_command("days grid").stdout.ends_with("shortfall: 0.35658655 of 28\n")
  })
}

test "the README's plan" with scenarios {
  with_folder(example_folder(), () => {
    expect lines_of(run_command("plan grid --limit 4%").stdout)[3..7] == [
      "Surajgarh 3 2027-07-18 to 2027-07-27 1.917821% approved",
      "Nadipur 1 2027-07-12 to 2027-07-16 25.379064% refused: needs 286.5 MW more",
      "Neelgiri Hydro 1 2027-07-15 to 2027-07-17 1.833738% approved",
      "Sagar Gas - - refused: no free window in the forecast",
    ]
  })
}

test "the README's plan in which requests have their own limits" with scenarios {
  rows = "Surajgarh 3,10,,,\nNadipur 1,5,2027-07-12,,30\nNeelgiri Hydro 1,3,,2027-07-25,2.50%\n"
  with_folder(example_folder(), () => {
    write_file("grid/requests.csv", limits_header + rows)
    expect lines_of(run_command("plan grid --limit 4%").stdout)[3..6] == [
      "Surajgarh 3 2027-07-18 to 2027-07-27 1.917821% approved",
      "Nadipur 1 2027-07-13 to 2027-07-17 10.643425% approved (limit 30%)",
      "Neelgiri Hydro 1 2027-07-23 to 2027-07-25 7.621040% refused: needs 91.5 MW more (limit 2.5%)",
    ]
  })
}

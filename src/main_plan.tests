// The plan command. main_limits.tests has the worked examples of requests with their own limits.
import server/scenarios { CommandResult, run_command, write_file }
import ./helpers { limits_header, outages_header, requests_header }
import ./main {
  Folder, check_command, july_peaks, model_folder, refused, three_all_partial, with_folder,
}
import ./model { Forecast, Sixteenths, Station }
import ./model_output { lines_of }
import ./model_plan { Row }

// ## Approvals and refusals

test "a plan's lines have every approved outage in place, even later ones" with scenarios {
  requests = """
    unit,days,earliest_day,latest_day
    A,2,,
    b,2,2027-07-08,2027-07-12
    C,1,2027-07-09,2027-07-09
    """
  folder = Folder {
    units: three_all_partial,
    peaks: july_peaks(from: 7, [200, 100, 100, 200, 150, 300]),
    requests,
  }

  with_folder(folder, () => {
    expect run_command("plan grid --limit 5") == CommandResult {
      stdout: """
        Plan: 3 requests, with a risk limit of 5% a day

        Unit  Window                    Worst day  Verdict
        A     2027-07-08 to 2027-07-09  4.000000%  approved
        B     2027-07-10 to 2027-07-11  4.300000%  approved
        C     2027-07-09                4.000000%  approved

        Expected days of shortfall: 0.01571600 before, 0.13822000 after, of 6

        """,
    }
  })
}

test "a plan says what each refusal needs, and which days are already over the limit"
    with scenarios {
  requests = """
    unit,days,earliest_day,latest_day
    A,2,,2027-07-08
    B,1,2027-07-08,2027-07-08
    C,1,2027-07-09,
    A,2,2027-07-09,
    B,2,2027-07-09,
    """
  folder = Folder {
    units: three_all_partial,
    peaks: july_peaks(from: 7, [320.5, 280, 100, 100]),
    requests,
  }

  with_folder(folder, () => {
    expect run_command("plan grid --limit 5") == CommandResult {
      exit_code: 1,
      stdout: """
        Plan: 5 requests, with a risk limit of 5% a day

        Unit  Window                      Worst day  Verdict
        A     2027-07-07 to 2027-07-08  100.000000%  refused: needs 120.5 MW more
        B     2027-07-08                 14.500000%  refused: needs 80 MW more
        C     2027-07-09                  4.000000%  approved
        A     2027-07-09 to 2027-07-10    4.000000%  approved
        B     2027-07-09 to 2027-07-10  100.000000%  refused: needs 100 MW more

        Already over the limit:
        Date        Peak MW  Shortfall chance  Expected missing MW
        2027-07-07    320.5         8.416000%                2.813

        Expected days of shortfall: 0.09450000 before, 0.13634000 after, of 4

        """,
    }
  })
}

test "a later approval counts against an earlier refusal's windows" with scenarios {
  requests = """
    unit,days,earliest_day,latest_day
    A,1,,
    C,1,2027-07-08,2027-07-08
    """
  folder = Folder {
    units: three_all_partial,
    peaks: july_peaks(from: 7, [300, 260, 450]),
    requests,
  }

  with_folder(folder, () => {
    expect run_command("plan grid --limit 9") == CommandResult {
      exit_code: 1,
      stdout: """
        Plan: 2 requests, with a risk limit of 9% a day

        Unit  Window       Worst day  Verdict
        A     2027-07-07  14.500000%  refused: needs 100 MW more
        C     2027-07-08   8.200000%  approved

        Already over the limit:
        Date        Peak MW  Shortfall chance  Expected missing MW
        2027-07-09      450        20.620000%               19.975

        Expected days of shortfall: 0.22656000 before, 0.29838000 after, of 3

        """,
    }
  })
}

test "a plan with exact figures, a repeated unit and no free window" with scenarios {
  requests = """
    Latest_Day,unit,work,earliest_day,days
    ,A,boiler,,2
    ,A,turbine,,2
    2027-07-08,C,gates,2027-07-07,3
    """
  folder = Folder {
    units: three_all_partial,
    outages: outages_header + "A,2027-07-14,2027-07-15\n",
    peaks: july_peaks(from: 7, [150, 150, none, 50, 200, 100, 100, 100, 250]),
    requests,
  }

  with_folder(folder, () => {
    expect run_command("plan grid --limit 4% --exact") == CommandResult {
      exit_code: 1,
      stdout: """
        Plan: 3 requests, with a risk limit of 4% a day

        Unit  Window                    Worst day  Verdict
        A     2027-07-12 to 2027-07-13  0.2%       approved
        A     2027-07-07 to 2027-07-08  4.12%      refused: needs 50 MW more
        C     -                         -          refused: no free window in the forecast

        Already over the limit:
        Date        Peak MW  Shortfall chance  Expected missing MW
        2027-07-15      250  11.8%             10.25

        Expected days of shortfall: 0.125424 before, 0.129264 after, of 8

        """,
    }
  })
}

test "a plan of no requests keeps its heading, and exits with 0 even over the limit"
    with scenarios {
  folder = Folder {
    units: three_all_partial,
    peaks: july_peaks(from: 7, [450]),
    requests: requests_header,
  }

  with_folder(folder, () => {
    expect run_command("plan grid --limit 9") == CommandResult {
      stdout: """
        Plan: 0 requests, with a risk limit of 9% a day

        Unit  Window  Worst day  Verdict

        Already over the limit:
        Date        Peak MW  Shortfall chance  Expected missing MW
        2027-07-07      450        20.620000%               19.975

        Expected days of shortfall: 0.20620000 before, 0.20620000 after, of 1

        """,
    }
  })
}

// ## Mistakes

test "a mistake in requests.csv stops a plan, and no other command" with scenarios {
  folder = Folder { units: three_all_partial, peaks: july_peaks(from: 7, [100, 100]) }
  with_folder(folder, () => {
    expect run_command("plan grid --limit 5")
      == refused("grid/requests.csv: no such file or folder")
    write_file("grid/requests.csv", requests_header + "A,1,,\nB,0,,\n")
    expect run_command("plan grid --limit 5")
      == refused("requests.csv: line 3: days has to be a whole number, 1 or more")
    for command in ["days grid", "capacity grid 2027-07-07", "request grid A --limit 5 --days 1"] {
      expect run_command(command).exit_code == 0
    }
  })
}

test "a plan needs one limit, and takes none of a request's other options" with scenarios {
  folder = Folder {
    units: three_all_partial,
    peaks: july_peaks(from: 7, [100]),
    requests: requests_header,
  }

  with_folder(folder, () => {
    expect run_command("plan grid --limit 101")
      == refused("--limit has to be a percentage from 0 to 100, such as 0.5%")
    for terms in ["", "--limit 1 --limit 2", "--limit 1 --days 2"] {
      expect run_command("plan grid {terms}").exit_code == 2
    }
  })
}

// ## Against the slow model

fn write_requests(stations: [Station], rows: [Row], has_limits: Bool) {
  header = if has_limits { limits_header } else { requests_header }
  write_file("grid/requests.csv", header + model_plan.request_rows(stations, rows, has_limits))
}

fn all_at(rows: [Row], limit: Sixteenths?) -> List<Row> { rows.map(row => Row { ..row, limit }) }

fn plan_command(limit: Sixteenths) -> Text {
  "plan grid --limit {model_output.percent(16 * limit, true)}"
}

// Checks the plan without the column of limits, and then with it.
fn check_plan(
  stations: [Station],
  drawn: Forecast,
  rows: [Row],
  limit: Sixteenths,
  is_exact: Bool,
) {
  for has_limits in [false, true] {
    write_requests(stations, rows, has_limits)
    written = if has_limits { copy rows } else { all_at(rows, none) }
    (lines, exit_code) = model_plan.answer(stations, drawn.peaks(), written, 16 * limit, is_exact)
    check_command(plan_command(limit), is_exact, lines, exit_code)
  }
}

test "plan prints what the model does" (
  one: Station,
  more: List<Station>,
  drawn: Forecast,
  rows: List<Row>,
  limit: Sixteenths,
  is_exact: Bool,
) with scenarios {
  stations = [one] + more.first_items(model.most_stations - 1)
  with_folder(
    model_folder(stations, drawn.rows()),
    () => check_plan(stations, drawn, rows.first_items(8), limit, is_exact),
  )
}

// Drawn stations are often too weak to spare any, but these can spare one or two on most days.
fn strong_stations() -> List<Station> {
  List.filled_by(4, at => Station {
    partial_tens: 3,
    extra_tens: at,
    out_quarters: 1,
    partial_quarters: 1,
    outages: [(5 * at, 2), none],
  })
}

test "plan prints what the model does when requests compete for the same days" (
  drawn: Forecast,
  rows: [Row; 8],
  limit: Sixteenths,
) with scenarios {
  stations = strong_stations()
  with_folder(
    model_folder(stations, drawn.rows()),
    () => check_plan(stations, drawn, rows, limit, true),
  )
}

test "blank limits change nothing, and one limit on every row works as --limit does" (
  drawn: Forecast,
  rows: [Row; 8],
  limit: Sixteenths,
  unused_limit: Sixteenths,
) with scenarios {
  stations = strong_stations()
  with_folder(model_folder(stations, drawn.rows()), () => {
    write_requests(stations, rows, has_limits: false)
    plain = run_command(plan_command(limit))
    write_requests(stations, all_at(rows, none), has_limits: true)
    expect run_command(plan_command(limit)) == plain

    write_requests(stations, all_at(rows, limit), has_limits: true)
    own = run_command(plan_command(unused_limit))
    ending = " (limit {model_output.percent(16 * limit, true)})"
    expect own.exit_code == plain.exit_code
    expect lines_of(own.stdout)[3..11] == lines_of(plain.stdout)[3..11].map(line => line + ending)
  })
}

// The request command.
import server/scenarios { CommandResult, run_command }
import ./helpers { outages_header }
import ./main {
  Folder, check_command, coal_and_hydro, coal_out_for_a_weekend, july_peaks, march_peaks,
  model_folder, refused, three_all_partial, three_one_partial, with_folder,
}
import ./model { Forecast, Station }
import ./model_output { Asked }

// ## In weeks

test "request approves the least risky window" with scenarios {
  folder = Folder { units: coal_and_hydro, outages: coal_out_for_a_weekend, peaks: march_peaks() }
  with_folder(folder, () => {
    expect run_command("request grid hydro --limit 10%") == CommandResult {
      stdout: """
        Request: Hydro out for 1 week, with a risk limit of 10% a day

        Window                      Worst day  Expected days short  Verdict
        2027-03-01 to 2027-03-07   10.000000%           0.34000000  permitted
        2027-03-08 to 2027-03-14  100.000000%           2.20000000  over the limit on 2027-03-13
        2027-03-15 to 2027-03-21    4.000000%           0.28000000  permitted
        2027-03-22 to 2027-03-28            -                    -  no forecast for 2027-03-24

        Approved: 2027-03-15 to 2027-03-21

        With Hydro out:
        Date        Peak MW  Shortfall chance  Expected missing MW
        2027-03-15       50         4.000000%                2.000
        2027-03-16       50         4.000000%                2.000
        2027-03-17       50         4.000000%                2.000
        2027-03-18       50         4.000000%                2.000
        2027-03-19       50         4.000000%                2.000
        2027-03-20       50         4.000000%                2.000
        2027-03-21       50         4.000000%                2.000

        """,
    }
  })
}

test "each window has its own verdict, and the earlier of two that tie is approved" with scenarios {
  weeks: List<List<F64?>> = [
    [100, 100, 100, none, 100, 100, 100],
    [200, 200, 250, 200, 200, 200, 200],
    [150, 150, 150, 150, 150, 150, 150],
    [150, 200, 150, 150, 150, 150, 150],
    List.filled(21, 100),
  ]

  peaks = july_peaks(from: 5, weeks.flat_map(week => week))
  folder = Folder {
    units: three_one_partial,
    outages: outages_header + "A,2027-08-08,2027-08-08\n",
    peaks,
  }

  with_folder(folder, () => {
    expect run_command("request grid a --limit 5% --until 2027-08-14") == CommandResult {
      stdout: """
        Request: A out for 1 week, with a risk limit of 5% a day

        Window                     Worst day  Expected days short  Verdict
        2027-07-05 to 2027-07-11           -                    -  no forecast for 2027-07-08
        2027-07-12 to 2027-07-18  14.500000%           0.44500000  over the limit on 2027-07-14
        2027-07-19 to 2027-07-25   5.000000%           0.35000000  permitted
        2027-07-26 to 2027-08-01   5.000000%           0.35000000  permitted
        2027-08-02 to 2027-08-08   0.500000%           0.03500000  already out on 2027-08-08

        Approved: 2027-07-19 to 2027-07-25

        With A out:
        Date        Peak MW  Shortfall chance  Expected missing MW
        2027-07-19      150         5.000000%                3.000
        2027-07-20      150         5.000000%                3.000
        2027-07-21      150         5.000000%                3.000
        2027-07-22      150         5.000000%                3.000
        2027-07-23      150         5.000000%                3.000
        2027-07-24      150         5.000000%                3.000
        2027-07-25      150         5.000000%                3.000

        """,
    }
  })
}

test "a tie on the days short goes to the window with less missing power" with scenarios {
  weeks: List<F64?> = [100, 200, 100, 150, 100]
  peaks = july_peaks(from: 5, weeks.flat_map(peak => List.filled(7, peak)))
  command = "request grid C --limit 1 --weeks 2 --from 2027-07-06 --until 2027-08-01"
  folder = Folder { units: three_one_partial, peaks }
  with_folder(folder, () => {
    expect run_command(command) == CommandResult {
      stdout: """
        Request: C out for 2 weeks, with a risk limit of 1% a day

        Window                    Worst day  Expected days short  Verdict
        2027-07-12 to 2027-07-25  0.500000%           0.05250000  permitted
        2027-07-19 to 2027-08-01  0.500000%           0.05250000  permitted

        Approved: 2027-07-19 to 2027-08-01

        With C out:
        Date        Peak MW  Shortfall chance  Expected missing MW
        2027-07-19      100         0.250000%                0.250
        2027-07-20      100         0.250000%                0.250
        2027-07-21      100         0.250000%                0.250
        2027-07-22      100         0.250000%                0.250
        2027-07-23      100         0.250000%                0.250
        2027-07-24      100         0.250000%                0.250
        2027-07-25      100         0.250000%                0.250
        2027-07-26      150         0.500000%                0.500
        2027-07-27      150         0.500000%                0.500
        2027-07-28      150         0.500000%                0.500
        2027-07-29      150         0.500000%                0.500
        2027-07-30      150         0.500000%                0.500
        2027-07-31      150         0.500000%                0.500
        2027-08-01      150         0.500000%                0.500

        """,
    }
  })
}

test "a refused request says why, and exits with 1" with scenarios {
  folder = Folder { units: coal_and_hydro, outages: coal_out_for_a_weekend, peaks: march_peaks() }
  with_folder(folder, () => {
    expect run_command(
      "request grid Coal --limit 50 --weeks 2 --from 2027-03-02 --until 2027-03-21"
    )
      == CommandResult {
        exit_code: 1,
        stdout: """
          Request: Coal out for 2 weeks, with a risk limit of 50% a day

          Window                    Worst day  Expected days short  Verdict
          2027-03-08 to 2027-03-21  2.000000%           0.28000000  already out on 2027-03-13

          Refused: no window is permitted

          """,
      }

    expect run_command("request grid Coal --limit 50 --weeks 5") == CommandResult {
      exit_code: 1,
      stdout: """
        Request: Coal out for 5 weeks, with a risk limit of 50% a day

        Refused: the forecast doesn't cover 5 weeks from a Monday, within the dates allowed

        """,
    }
  })
}

test "a request that makes no sense exits with 2" with scenarios {
  folder = Folder { units: coal_and_hydro, outages: coal_out_for_a_weekend, peaks: march_peaks() }
  with_folder(folder, () => {
    expect run_command("request grid Wind --limit 1") == refused(`no unit is named "Wind"`)
    expect run_command("request grid Coal --limit 101")
      == refused("--limit has to be a percentage from 0 to 100, such as 0.5%")
    expect run_command("request grid Coal --limit 1 --from 2027-03-02 --until 2027-03-01")
      == refused("--until is before --from")
    for terms in ["", "--limit 1 --weeks 0", "--limit 1 --limit 2"] {
      expect run_command("request grid Coal {terms}").exit_code == 2
    }
  })
}

// ## In days

test "a request in days may begin on any weekday" with scenarios {
  folder = Folder {
    units: three_all_partial,
    outages: outages_header + "A,2027-07-14,2027-07-14\n",
    peaks: july_peaks(from: 7, [200, none, 260, 200, 150, 100, 200, 200]),
  }

  with_folder(folder, () => {
    expect run_command("request grid A --limit 5 --days 3") == CommandResult {
      stdout: """
        Request: A out for 3 days, with a risk limit of 5% a day

        Window                     Worst day  Expected days short  Verdict
        2027-07-07 to 2027-07-09           -                    -  no forecast for 2027-07-08
        2027-07-09 to 2027-07-11  14.500000%           0.22920000  over the limit on 2027-07-09
        2027-07-10 to 2027-07-12   4.300000%           0.08620000  permitted
        2027-07-11 to 2027-07-13   4.300000%           0.08620000  permitted
        2027-07-12 to 2027-07-14   4.300000%           0.08800000  already out on 2027-07-14

        Approved: 2027-07-10 to 2027-07-12

        With A out:
        Date        Peak MW  Shortfall chance  Expected missing MW
        2027-07-10      200         4.300000%                4.350
        2027-07-11      150         4.120000%                2.200
        2027-07-12      100         0.200000%                0.140

        """,
    }
  })
}

test "a refusal in days doesn't speak of Mondays" with scenarios {
  folder = Folder { units: three_all_partial, peaks: july_peaks(from: 7, [200, 200, 200]) }
  with_folder(folder, () => {
    expect run_command("request grid A --limit 5 --days 3 --from 2027-07-08") == CommandResult {
      exit_code: 1,
      stdout: """
        Request: A out for 3 days, with a risk limit of 5% a day

        Refused: the forecast doesn't cover 3 days, within the dates allowed

        """,
    }
  })
}

test "--days is a whole number from 1, and can't go with --weeks" with scenarios {
  folder = Folder {
    units: three_all_partial,
    peaks: july_peaks(from: 7, [100, 100, 100, 100, 100, 100, 100]),
  }

  with_folder(folder, () => {
    expect run_command("request grid A --limit 5 --days 7 --weeks 1")
      == refused("give --days or --weeks, but not both")
    ended = run_command("request grid A --limit 5 --days {each("0", "-1", "1.5", "1 --days 1")}")
    expect ended.exit_code == 2 and ended.stdout == "" and ended.stderr.contains("--days")
  })
}

// ## Against the slow model

fn check_request(stations: [Station], at: Int, drawn: Forecast, asked: Asked, is_exact: Bool) {
  command = "request grid U{at} {asked.options()}"
  if asked.from is some(from) and asked.until is some(until) and until < from {
    expect run_command(command) == refused("--until is before --from")
    return
  }

  (lines, exit_code) = model_output.answer(stations, at, drawn.peaks(), asked, is_exact)
  check_command(command, is_exact, lines, exit_code)
}

test "request prints what the model does" (
  asking: Station,
  more: List<Station>,
  position: u8,
  drawn: Forecast,
  asked: Asked,
  is_exact: Bool,
) with scenarios {
  others = more.first_items(model.most_stations)
  at = Int(position) % (others.size + 1)
  stations = others[..at] + [asking] + others[at..]
  with_folder(model_folder(stations, drawn.rows()), () => {
    check_request(stations, at, drawn, asked, is_exact)

    // Most drawn limits refuse every window. At 100%, there's usually a choice to be made.
    check_request(stations, at, drawn, Asked { ..asked, limit: 16 }, is_exact)
  })
}

// Drawn dates seldom fall right on a window's edge.
test "--from and --until may be a window's own first and last days, and no nearer" with scenarios {
  steady = Station {
    partial_tens: 1,
    extra_tens: 1,
    out_quarters: 1,
    partial_quarters: 1,
    outages: [none, none],
  }

  level = Forecast { fives: [2; 28], gaps: [none, none], first_row: 0, is_reversed: true }
  asked = Asked {
    limit: 4,
    length: each(:weeks(1), :weeks(2), :days(1), :days(14)),
    from: each(none, 6, 7, 8),
    until: each(none, 19, 20, 21),
  }

  with_folder(
    model_folder([steady, steady], level.rows()),
    () => check_request([steady, steady], 0, level, asked, false),
  )
}

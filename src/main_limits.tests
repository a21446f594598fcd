// Plans in which requests have their own limits.
import server/scenarios { CommandResult, run_command, write_file }
import ./helpers { limits_header }
import ./main { Folder, july_peaks, refused, three_one_partial, with_folder }
import ./model_output { lines_of }

// ## What a row's limit does

test "a verdict ends with its row's limit, which a refusal's megawatts go by" with scenarios {
  requests = limits_header + "A,1,,2027-07-05,2\nC,1,2027-07-06,,12.50\n"
  folder = Folder { units: three_one_partial, peaks: july_peaks(from: 5, [200, 300]), requests }
  with_folder(folder, () => {
    expect run_command("plan grid --limit 9") == CommandResult {
      exit_code: 1,
      stdout: """
        Plan: 2 requests, with a risk limit of 9% a day

        Unit  Window      Worst day  Verdict
        A     2027-07-05  5.000000%  refused: needs 100 MW more (limit 2%)
        C     2027-07-06  9.750000%  approved (limit 12.5%)

        Already over the limit:
        Date        Peak MW  Shortfall chance  Expected missing MW
        2027-07-06      300         9.750000%               10.500

        Expected days of shortfall: 0.01700000 before, 0.10025000 after, of 2

        """,
    }
  })
}

test "each refusal goes by its own limit" with scenarios {
  requests = limits_header + "A,1,,,15\nA,1,,,\nB,3,,,2\n"
  folder = Folder { units: three_one_partial, peaks: july_peaks(from: 5, [450, 420.5]), requests }
  with_folder(folder, () => {
    expect run_command("plan grid --limit 1") == CommandResult {
      exit_code: 1,
      stdout: """
        Plan: 3 requests, with a risk limit of 1% a day

        Unit  Window        Worst day  Verdict
        A     2027-07-06  100.000000%  refused: needs 120.5 MW more (limit 15%)
        A     2027-07-06  100.000000%  refused: needs 320.5 MW more
        B     -                     -  refused: no free window in the forecast (limit 2%)

        Already over the limit:
        Date        Peak MW  Shortfall chance  Expected missing MW
        2027-07-05      450        23.050000%               23.475
        2027-07-06    420.5        23.050000%               16.676

        Expected days of shortfall: 0.46100000 before, 0.46100000 after, of 2

        """,
    }
  })
}

test "a row's limit may be 0 or 100" with scenarios {
  requests = limits_header + "C,1,,2027-07-05,0\nB,1,2027-07-06,,100\n"
  folder = Folder { units: three_one_partial, peaks: july_peaks(from: 5, [100, 450]), requests }
  with_folder(folder, () => {
    expect run_command("plan grid --limit 9") == CommandResult {
      exit_code: 1,
      stdout: """
        Plan: 2 requests, with a risk limit of 9% a day

        Unit  Window        Worst day  Verdict
        C     2027-07-05    0.250000%  refused: needs 100 MW more (limit 0%)
        B     2027-07-06  100.000000%  approved (limit 100%)

        Already over the limit:
        Date        Peak MW  Shortfall chance  Expected missing MW
        2027-07-06      450       100.000000%              175.000

        Expected days of shortfall: 0.23075000 before, 1.00025000 after, of 2

        """,
    }
  })
}

test "the limits may come first, and one that equals --limit is still shown" with scenarios {
  requests = """
     Limit_Percent ,unit,days,earliest_day,latest_day
    14.5%,a,1,,2027-07-05
     5 ,C,1,2027-07-06,
    """
  folder = Folder { units: three_one_partial, peaks: july_peaks(from: 5, [300, 200]), requests }
  with_folder(folder, () => {
    expect run_command("plan grid --limit 5% --exact") == CommandResult {
      stdout: """
        Plan: 2 requests, with a risk limit of 5% a day

        Unit  Window      Worst day  Verdict
        A     2027-07-05  14.5%      approved (limit 14.5%)
        C     2027-07-06  0.5%       approved (limit 5%)

        Already over the limit:
        Date        Peak MW  Shortfall chance  Expected missing MW
        2027-07-05      300  14.5%             20

        Expected days of shortfall: 0.017 before, 0.15 after, of 2

        """,
    }
  })
}

test "a day that's approved at a higher limit is still listed as over --limit" with scenarios {
  requests = limits_header + "A,2,,,15\n"
  folder = Folder {
    units: three_one_partial,
    peaks: july_peaks(from: 5, [300, 280, 450]),
    requests,
  }

  with_folder(folder, () => {
    expect run_command("plan grid --limit 9") == CommandResult {
      stdout: """
        Plan: 1 request, with a risk limit of 9% a day

        Unit  Window                     Worst day  Verdict
        A     2027-07-05 to 2027-07-06  14.500000%  approved (limit 15%)

        Already over the limit:
        Date        Peak MW  Shortfall chance  Expected missing MW
        2027-07-05      300        14.500000%               20.000
        2027-07-06      280        14.500000%               17.100
        2027-07-07      450        23.050000%               23.475

        Expected days of shortfall: 0.25900000 before, 0.52050000 after, of 3

        """,
    }
  })
}

test "a bad limit is named by its file, line and column, and --limit is still required"
    with scenarios {
  folder = Folder {
    units: three_one_partial,
    peaks: july_peaks(from: 5, [200, 200]),
    requests: limits_header + "C,1,,,\nA,1,,,100.1\n",
  }

  with_folder(folder, () => {
    expect run_command("plan grid --limit 9") == refused(
      "requests.csv: line 3: limit_percent has to be from 0 to 100, with at most 16 decimal places"
    )
    write_file("grid/requests.csv", limits_header + "A,1,,,100\n")
    expect run_command("plan grid").exit_code == 2
  })
}

// ## A blank limit

test "a blank limit is --limit, and not that of the row before" with scenarios {
  requests = limits_header + "A,1,,2027-07-05,20\nB,1,2027-07-06,,\n"
  folder = Folder { units: three_one_partial, peaks: july_peaks(from: 5, [300, 290]), requests }
  with_folder(folder, () => {
    expect run_command("plan grid --limit 9") == CommandResult {
      exit_code: 1,
      stdout: """
        Plan: 2 requests, with a risk limit of 9% a day

        Unit  Window       Worst day  Verdict
        A     2027-07-05  14.500000%  approved (limit 20%)
        B     2027-07-06  19.000000%  refused: needs 90 MW more

        Already over the limit:
        Date        Peak MW  Shortfall chance  Expected missing MW
        2027-07-05      300        14.500000%               20.000

        Expected days of shortfall: 0.02850000 before, 0.15925000 after, of 2

        """,
    }
  })
}

test "a column of blank limits adds nothing to a plan" with scenarios {
  requests = limits_header + "A,1,,2027-07-05,\nC,1,,,\n"
  folder = Folder {
    units: three_one_partial,
    peaks: july_peaks(from: 5, [300, 200, 450]),
    requests,
  }

  with_folder(folder, () => {
    expect run_command("plan grid --limit 9") == CommandResult {
      exit_code: 1,
      stdout: """
        Plan: 2 requests, with a risk limit of 9% a day

        Unit  Window       Worst day  Verdict
        A     2027-07-05  14.500000%  refused: needs 100 MW more
        C     2027-07-06   0.500000%  approved

        Already over the limit:
        Date        Peak MW  Shortfall chance  Expected missing MW
        2027-07-07      450        23.050000%               23.475

        Expected days of shortfall: 0.24750000 before, 0.24975000 after, of 3

        """,
    }
  })
}

// ## An approved window stays within its own limit

// At 200 MW, the chance is 0.5% with C out, and 5% with A out too. At 300 MW, it's 14.5% with A
// out.
test "a request takes a riskier day to keep an earlier approval within its limit" with scenarios {
  folder = Folder {
    units: three_one_partial,
    peaks: july_peaks(from: 5, [200, 300]),
    requests: limits_header + "C,1,,,2\nA,1,,,20\n",
  }

  with_folder(folder, () => {
    expect lines_of(run_command("plan grid --limit 9").stdout)[3..5] == [
      "C 2027-07-05 0.500000% approved (limit 2%)",
      "A 2027-07-06 14.500000% approved (limit 20%)",
    ]
  })
}

test "a request that can't move may be refused, though it's within its own limit" with scenarios {
  folder = Folder {
    units: three_one_partial,
    peaks: july_peaks(from: 5, [200, 300]),
    requests: limits_header + "C,1,,,2\nA,1,,,20\nB,1,,2027-07-05,20\n",
  }

  with_folder(folder, () => {
    expect run_command("plan grid --limit 9") == CommandResult {
      exit_code: 1,
      stdout: """
        Plan: 3 requests, with a risk limit of 9% a day

        Unit  Window       Worst day  Verdict
        C     2027-07-05   0.500000%  approved (limit 2%)
        A     2027-07-06  14.500000%  approved (limit 20%)
        B     2027-07-05  10.000000%  refused: needs 200 MW more (limit 20%)

        Already over the limit:
        Date        Peak MW  Shortfall chance  Expected missing MW
        2027-07-06      300        14.500000%               20.000

        Expected days of shortfall: 0.01700000 before, 0.15000000 after, of 2

        """,
    }
  })
}

test "a refusal's megawatts keep every approved window within its limit, even a later one"
    with scenarios {
  folder = Folder {
    units: three_one_partial,
    peaks: july_peaks(from: 5, [200]),
    requests: limits_header + "C,1,,,2\nA,1,,,20\n",
  }

  with_folder(folder, () => {
    expect lines_of(run_command("plan grid --limit 9").stdout)[3..5] == [
      "C 2027-07-05 0.500000% approved (limit 2%)",
      "A 2027-07-05 5.000000% refused: needs 200 MW more (limit 20%)",
    ]

    // 100 MW would be enough for B's own limit.
    write_file("grid/requests.csv", limits_header + "B,1,,,5\nC,1,,,2\n")
    expect lines_of(run_command("plan grid --limit 9").stdout)[3..5] == [
      "B 2027-07-05 10.000000% refused: needs 200 MW more (limit 5%)",
      "C 2027-07-05 0.500000% approved (limit 2%)",
    ]
  })
}

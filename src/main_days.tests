// The days command.
import server/scenarios { CommandResult, run_command }
import ./helpers { outages_header, peaks_header, units_header }
import ./main {
  Folder, check_command, coal_and_hydro, coal_out_for_a_weekend, model_folder, with_folder,
}
import ./model { Forecast, Station }
import ./model_output

test "days prints each day's risk, from the table that's in force" with scenarios {
  peaks = "2027-03-06,100\n2027-03-07,100.001\n2027-03-12,151\n2027-03-13,50\n2027-03-15,20\n"
  folder = Folder {
    units: coal_and_hydro,
    outages: coal_out_for_a_weekend,
    peaks: peaks_header + peaks,
  }

  with_folder(folder, () => {
    expect run_command("days grid") == CommandResult {
      stdout: """
        2027-03-06 to 2027-03-07, under maintenance: none
        Date        Peak MW  Shortfall chance  Expected missing MW
        2027-03-06      100         4.120000%                2.100
        2027-03-07  100.001        11.800000%                2.101

        2027-03-12, under maintenance: none
        Date        Peak MW  Shortfall chance  Expected missing MW
        2027-03-12      151       100.000000%                9.000

        2027-03-13, under maintenance: Coal
        Date        Peak MW  Shortfall chance  Expected missing MW
        2027-03-13       50         2.000000%                1.000

        2027-03-15, under maintenance: none
        Date        Peak MW  Shortfall chance  Expected missing MW
        2027-03-15       20         0.080000%                0.016

        Expected days of shortfall: 1.18000000 of 5

        """,
    }
  })
}

test "a heading of days doesn't span an outage on days that have no forecast" with scenarios {
  folder = Folder {
    units: coal_and_hydro,
    outages: outages_header + "Coal,2027-03-02,2027-03-02\n",
    peaks: peaks_header + "2027-03-01,9\n2027-03-03,9\n2027-03-05,9\n",
  }

  with_folder(folder, () => {
    expect run_command("days grid").stdout.lines().filter(line => line.contains("maintenance")) == [
      "2027-03-01, under maintenance: none",
      "2027-03-03 to 2027-03-05, under maintenance: none",
    ]
  })
}

test "a risk that's too small to show isn't printed as zero" with scenarios {
  peaks = "2027-07-13,250\n2027-07-08,250\n2027-07-11,50\n2027-07-10,250.001\n" + "2027-07-12,450\n"
  folder = Folder {
    units: units_header + "A,200,0,99.999,0,0.001\nB,200,0,99.999,0,0.001\nFirm,50,0,100,0,0\n",
    outages: outages_header + "B,2027-07-09,2027-07-09\nA,2027-07-13,2027-07-13\n",
    peaks: peaks_header + peaks,
  }

  with_folder(folder, () => {
    expect run_command("days grid") == CommandResult {
      stdout: """
        2027-07-08, under maintenance: none
        Date        Peak MW  Shortfall chance  Expected missing MW
        2027-07-08      250        <0.000001%               <0.001

        2027-07-10 to 2027-07-11, under maintenance: none
        Date        Peak MW  Shortfall chance  Expected missing MW
        2027-07-10  250.001         0.002000%               <0.001
        2027-07-11       50         0.000000%                0.000

        2027-07-12, under maintenance: none
        Date        Peak MW  Shortfall chance  Expected missing MW
        2027-07-12      450         0.002000%                0.004

        2027-07-13, under maintenance: A
        Date        Peak MW  Shortfall chance  Expected missing MW
        2027-07-13      250         0.001000%                0.002

        Expected days of shortfall: 0.00005000 of 5

        """,
    }
  })
}

test "days prints what the model does" (
  one: Station,
  more: List<Station>,
  drawn: Forecast,
  is_exact: Bool,
) with scenarios {
  stations = [one] + more.first_items(model.most_stations - 1)
  with_folder(model_folder(stations, drawn.rows()), () => {
    check_command(
      "days grid",
      is_exact,
      model_output.daily_risks(stations, drawn.peaks(), is_exact),
    )
  })
}

# Reviews

## 2027-01-08, at 9047926
**No bug found.**

### What was tried
- 2,000 random grids of up to 7 units, against a separate model in exact fractions. Every word and exit code of all four commands matched, with and without `--exact`. The grids had mixed limits from 0 to 100, ties, kilowatts, 16-place chances, gaps in the forecast, leap days, repeated requests and shuffled columns.
- Odd files and options: byte-order marks, ditto marks, wrapped cells, blank and repeated headings, Devanagari and control characters in names, files that were doubled, empty, cut short or linked, the calendar's ends, the largest numbers and a full disk. Nothing panicked.
- Large input: a year for 200 units (`days` 1 s, `capacity --exact` 23 s), a ten-year forecast (2 s), and 35 requests for 70 units (9 s).

### For the owner to decide
Each of these was seen, and could hurt a user, but an owner could fairly accept it. The files are those in example/, except as shown.

1. **A misspelled `limit_percent` heading drops every row's limit without a warning.** With `--limit 4`, the row `Surajgarh 3,10,,,1` is refused, as it should be. Headed `limit percent`, or with a zero-width space after `limit_percent`, it's approved at 1.917821%, over the 1% that was meant. Should a near miss be refused?
2. **A peaks.csv that's cut short inside its last number is still read.** Without its last two bytes, 1 August's peak is 119 MW and not 1190. `request` for Nadipur 1, with `--limit 1 --days 1 --from 2027-08-01`, then approves a day whose true risk is 6.637471%. CSV needs no final line break, so should the program require one?
3. **The commas that README.md warns of can get an outage approved.** Under `…,note,limit_percent`, the row `Surajgarh 3,10,,,0,5` is approved at 1.917821% with "(limit 5%)". In peaks.csv, `1410,5` under `date,note,peak_mw` is read as 5 MW, and `1,00,000` before two unused columns as 1 MW. In units.csv, `1,200` before an unused column is 1 MW. The rule for those two files is settled, but should a limit have one?
4. **An approval's low limit binds other rows,** which is the open question in NOTES.md. Take one-day requests for 2027-07-25. After Ghatkot Hydro at 1%, Nadipur 1 at 30% shows `4.591959%  refused: needs 154 MW more (limit 30%)`, with no sign of which limit stopped it. A later row counts too: Nadipur 1 at 1.5% needs 121.5 MW if Ghatkot Hydro follows at 4%, and 154 MW if it follows at 1%. Should the verdict name the limit that binds?
5. **Refusals' megawatts can't be added up.** With `--limit 1.5`, one-day requests for 2027-07-25 say that Nadipur 1 needs 59 MW and Nadipur 2 needs 81.5 MW. With all 140.5 MW bought, Nadipur 2 is still refused. That's as the ticket asked, but the printed plan doesn't say that each figure is for that request alone.
6. **A plan well beyond the ticket's size takes minutes.** 100 requests for 200 units over a year, in whole megawatts, took 127 s. The plan for 70 units took 88 s and 740 MB once four capacities ended in .75, .3, .125 and .06.
7. **The check for hidden rows doesn't take a lone CR as a line's end.** If two rows of peaks.csv both end in a ditto mark, and only a CR is between them, the second day is lost. That's unlikely, since a lone CR outside quotes is refused.

## 2027-01-08, at 50a232e
A second review of the same code. **One bug, on unlikely input.** The files below are those in example/, except as shown.

### The bug: a unit is counted twice if its name differs only by a control character
- **Input:** list Nadipur 2 again, with a DEL after its name. U+0000, U+0002, U+001F and U+009D do the same.

      printf 'Nadipur 2\177,500,300,91,5.5,3.5\n' >> example/units.csv
      shortfall request example "Surajgarh 3" --limit 1

- **The right answer:** "is listed twice", and exit code 2, as with a zero-width space or a soft hyphen in that place. The two rows look the same in a terminal. NOTES.md says that invisible characters don't count in a name, and that no unit is counted twice (rule 9).
- **What it did:** it counted 500 MW twice, approved 2027-07-19 to 2027-07-25 with a worst day of 0.105072%, and exited with 0. The true figure is 1.917821%, which is over the limit. In outages.csv, the same name is refused as an unknown unit.

### What was tried
- 400 random grids of 8 to 40 units, with 3,563 requests, against a separate exact model that never narrows a table. With `--exact`, every figure of `days`, `capacity` and `plan` matched, and so did each plan's windows, verdicts and exit code. They had mixed limits, one dominant unit, units that never or always fail, peaks equal to a possible total or a kilowatt above it, and stray peaks of 0 or ten times the fleet. Shuffling the units, outages and peaks changed no plan.
- 4,000 files with stray quotes, inch marks and wrapped cells drawn into unused columns. Each was refused, or gave the right plan.
- Other spellings of dates, numbers and options, units named like options, look-alike names, UTF-16 and semicolons, a pipe or a folder in a file's place, output fed back in, files replaced during a plan, and one core.
- Chances with 12 decimal places (35 requests for 70 units, 8 s; `capacity` for 200 units, 19 s), and a two-year outage in a ten-year forecast for 200 units (13 s, 1.6 GB).

### For the owner to decide
These go on from the seven above. Each was seen, and could hurt a user, but an owner could fairly accept it.

8. **A peak that's far too low attracts the outage.** `request` for Nadipur 1 with `--limit 1 --days 1` is refused. Give 7 July's peak as `0`, for "not known yet", or in gigawatts as `1.450`, and that day is approved, though at its real 1450 MW a shortfall is certain. A plan shows only `0.000000%  approved`, and not the peak. Should a peak of 0 be refused?
9. **An approval's limit is forgotten once it's in outages.csv.** A plan approves Ghatkot Hydro for 2027-07-25 with "(limit 1%)". Add that to outages.csv, and `request` approves Nadipur 1 for the same day at `--limit 30`, at 4.591959%. Within one plan, that's refused (point 4). NOTES.md has the rule, but README.md says only that "an approved window stays within its own limit".
10. **An outage in the wrong year is ignored without a warning.** Surajgarh 3 with `--limit 10 --until 2027-07-11` is refused at 11.455129%. With Surajgarh 1's outage typed as 2026, it's approved at 7.860130%. Neither `request` nor `plan` shows which other units it took to be out.
11. **A row that's joined to the header is lost.** Let outages.csv be `unit,first_day,last_day,note` with no final line break, and add `Surajgarh 3,2027-07-19,2027-07-25,boiler` by `echo … >>`. That's read as more headings, and no outages. Nadipur 1 at `--limit 20` is then approved for that very week at 6.321424%, where the true figure is 25.832751%. Without the `note` column, or after another row, the joined line is refused.
12. **Look-alike hyphens make two units.** List Nadipur 2 as `Nadipur-2`, and again with a non-breaking hyphen (U+2011), as may be pasted from a document. That gives the same approval as the bug above, but no rule says that the two names match.
13. **Planning again books the same work twice.** Add the two approvals of `plan --limit 4` to outages.csv, and leave their rows in requests.csv. The next plan gives Neelgiri Hydro 1 a second window, and says that Surajgarh 3 needs 241.5 MW more. README.md doesn't say to remove those rows.
14. **A window in the past can be approved,** as NOTES.md says. With every 2027 changed to 2021, Surajgarh 3 at `--limit 5` gets 2021-07-19 to 2021-07-25. `plan` has no `--from`, so in mid-season every row needs an `earliest_day`.
15. **One refusal can cost minutes and gigabytes.** Take a year for 200 units and 35 GW, with four capacities ending in .75, .3, .125 and .06, peaks of 25.5 to 30.7 GW, and one request for one fixed day. The plan took 36 s and 730 MB when it was approved, but 227 s and 5.7 GB when it was refused at 0.2%. With only that day in peaks.csv, the same refusal took 26 s and 280 MB. `capacity` for a week in six parts took 158 s. README.md gives 12 s and 750 MB for `days` on such a grid, and says only that these "cost more".

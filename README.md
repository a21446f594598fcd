# Chance of a Generation Shortfall

`shortfall` is a command for the load dispatchers of an Indian state, who have to approve maintenance while keeping enough power stations available. You give it each generating unit's capacity and its chances of running, the outages that are already planned, and the forecast peak for each day. It works out each day's exact chance of a shortfall, and finds the least risky window in which to take a unit out, for one request or for a whole season's.

## Finding a window for an outage
The folder [example/](example) holds the files for a small grid of made-up stations. From the top of this project, build the program. Then ask when the unit Surajgarh 3 can go out for a week, if no day's chance of a shortfall may be over 5%:

    stet release -o out/shortfall
    out/shortfall request example "Surajgarh 3" --limit 5%

The second command prints:

    Request: Surajgarh 3 out for 1 week, with a risk limit of 5% a day

    Window                     Worst day  Expected days short  Verdict
    2027-07-05 to 2027-07-11  11.455129%           0.70096979  over the limit on 2027-07-05
    2027-07-12 to 2027-07-18   3.338320%           0.19139923  permitted
    2027-07-19 to 2027-07-25   1.917821%           0.11384609  permitted
    2027-07-26 to 2027-08-01   8.062891%           0.31847174  over the limit on 2027-07-29

    Approved: 2027-07-19 to 2027-07-25

    With Surajgarh 3 out:
    Date        Peak MW  Shortfall chance  Expected missing MW
    2027-07-19     1290         1.882723%                2.390
    2027-07-20     1310         1.917821%                2.771
    2027-07-21     1305         1.916728%                2.675
    2027-07-22     1280         1.837600%                2.205
    2027-07-23     1275         1.830287%                2.114
    2027-07-24     1230         1.491552%                1.389
    2027-07-25     1150         0.507901%                0.692

A window runs from a Monday to a Sunday, unless you ask for it in days. It's permitted if every day has a forecast and stays within `--limit`, and the unit has no planned outage in it. "Expected days short" is the sum of its days' chances, and the permitted window with the fewest is approved. A tie goes to the one with the least expected missing power, and then to the earliest. A day's expected missing power is how many megawatts are missing at its peak, averaged over all outcomes, with 0 for those that have enough.

The program saves nothing, so add an approved window to outages.csv before the next request.

| Option | What it does |
|-|-|
| `--limit PERCENT` | Sets the highest shortfall chance to allow on any day. `5` and `5%` are the same. |
| `--weeks N` | Asks for that many weeks. The default is 1. |
| `--days N` | Asks for that many days, from any weekday. Give this or `--weeks`, but not both. |
| `--from DATE`, `--until DATE` | Set the earliest and latest days that the unit may be out. To ask about one week, give its Monday and its Sunday. |
| `--exact` | Prints every digit, in any command. Otherwise figures are rounded up, so a column may seem to total more than it does. |

Two other commands show the figures behind an answer. `days` prints each day's risk, under the names of the units that are out. `capacity` prints the chance of each amount of power being available, in the week that has a date.

    out/shortfall days example
    out/shortfall capacity example 2027-07-12

## Planning a season
List the requests in requests.csv, in order of priority. The example has these:

    unit,days,earliest_day,latest_day
    Surajgarh 3,10,,
    Nadipur 1,5,2027-07-12,
    Neelgiri Hydro 1,3,,2027-07-25
    Sagar Gas,4,2027-07-26,2027-08-01

`out/shortfall plan example --limit 4%` then prints:

    Plan: 4 requests, with a risk limit of 4% a day

    Unit              Window                     Worst day  Verdict
    Surajgarh 3       2027-07-18 to 2027-07-27   1.917821%  approved
    Nadipur 1         2027-07-12 to 2027-07-16  25.379064%  refused: needs 286.5 MW more
    Neelgiri Hydro 1  2027-07-15 to 2027-07-17   1.833738%  approved
    Sagar Gas         -                                  -  refused: no free window in the forecast

    Already over the limit:
    Date        Peak MW  Shortfall chance  Expected missing MW
    2027-07-07     1450         7.683544%                5.756

    Expected days of shortfall: 0.35658655 before, 0.52547608 after, of 28

Each row gets the window that `request --days` would approve if all earlier approvals were planned outages, unless their limits differ, as [described below](#a-requests-own-limit). An approval never moves, and a refused request takes nothing out. So **another order of rows may fit more requests.** If a refused row has any free window, it shows the one that would need the least extra power. Here too, nothing is saved.

## The files
To use your own grid, put these CSV files in a folder, and name it in place of `example`.

| File | Columns | Notes |
|-|-|-|
| units.csv | `unit`, `capacity_mw`, `partial_mw`, `full_percent`, `partial_percent`, `out_percent` | `partial_mw` is what the unit gives when it runs partly. The three chances have to total exactly 100. |
| outages.csv | `unit`, `first_day`, `last_day` | Both days are included. With no outages, leave just the header. |
| peaks.csv | `date`, `peak_mw` | It has one row for each day. |
| requests.csv | `unit`, `days`, `earliest_day`, `latest_day`, and optionally `limit_percent` | Only `plan` reads it. The dates work like `--from` and `--until`, and either may be blank. It may repeat a unit, or have no rows. |

Dates are written as 2027-07-05. Megawatts may have 3 decimal places, and percentages 16. **Write numbers without commas:** `1410`, and not `1,410`. Columns that aren't listed above are unused.

## What to watch for
The program won't warn you of any of these.

- **An approval's own limit is forgotten once it's in outages.csv.** A later request with a higher limit may then take those days over it.
- **An approved row has to leave requests.csv** when you add its window to outages.csv, or it's booked again.
- **Today's date plays no part,** so a window in the past can be approved. In mid-season, give each row of requests.csv an `earliest_day`, and give `request` a `--from`.
- **An outage that's typed in the wrong year is ignored.** Run `days`, which shows who is out on each day.
- **Different refusals' megawatts can't be added up.** Each figure is for adding that one request to the plan, so their total may not be enough for all of them.
- **Look-alike hyphens make two units.** If `Nadipur-2` is listed again with a non-breaking hyphen, as may be pasted from a document, its capacity is counted twice.
- **A file that's cut short may still be read.** Its last rows are then missing, and a last peak of 1190 may have become 119.
- **One refused request in a plan can take minutes and nearly 6 GB** of memory, for a year and 200 units if a few of them are in fractions of a megawatt. [Time and memory](#time-and-memory) says how to avoid that.

## How far you can trust it
The risks, the choice of a window and a refusal's megawatts are [proved](#whats-proved) to be right for any figures that the program has read, so long as units fail independently and each peak is certain. Reading the files and laying out the answer are [only tested](#whats-only-tested), apart from a few rules on the files. The rest of this page is the fine print.

## More about plans
Every line of a plan describes the finished plan, with all the approved outages in place, even later ones.
- A refused request is shown as if it alone were added. Its free windows are those within its dates where every day has a forecast and the unit isn't already out. A window needs the least extra power, certain and the same on each day, that would bring all its days within the limit, exact to the kilowatt.
- The free window that needs least is shown, and a tie goes to the least risky. That ranking and "Worst day" have the unit out, and no extra power.
- "Already over the limit" lists every forecast day that's over `--limit`, if there are any, even one in a window that was approved at a higher limit.
- The last line has the total that `days` prints, without and with the approved outages.

### A request's own limit
requests.csv may have a column `limit_percent`. A filled cell is that request's limit, in place of `--limit`, and is written the same way. It may be higher or lower, and 0 isn't a blank. `--limit` is still required.

    unit,days,earliest_day,latest_day,limit_percent
    Surajgarh 3,10,,,
    Nadipur 1,5,2027-07-12,,30
    Neelgiri Hydro 1,3,,2027-07-25,2.50%

With those requests, `out/shortfall plan example --limit 4%` lists:

    Unit              Window                     Worst day  Verdict
    Surajgarh 3       2027-07-18 to 2027-07-27   1.917821%  approved
    Nadipur 1         2027-07-13 to 2027-07-17  10.643425%  approved (limit 30%)
    Neelgiri Hydro 1  2027-07-23 to 2027-07-25   7.621040%  refused: needs 91.5 MW more (limit 2.5%)

Priority is still the order of the rows, and **an approved window stays within its own limit.** So on each day, a request is held to the lowest of its own limit and those of the approved windows that include the day. A planned outage or a refused request sets no limit for others. Nadipur 1 may go up to 30%, but only to 4% while Surajgarh 3 is out. A refusal's megawatts go by the same rule, with all of the finished plan's windows. So a request may be refused although its "Worst day" is within its own limit.

## Slips that are refused
Each command that reads such a file prints only an error that names the file and the line, and exits with 2. The rules are simple, and can't catch every slip.

**A peak that's typed with a comma** is two cells, and part of it could be lost in an unused column. So a row of peaks.csv is refused if its `peak_mw` cell is next to the cell of an unused column, on either side, and of those two cells:
- the left one is one or two digits, and nothing else, and
- the right one begins with three digits, and no fourth digit comes straight after them.

Digits are 0 to 9. Spaces and quotes around a cell make no difference, and a column with a blank heading is an unused one. So `1,410`, `14,250.5` and `1,410 MW` are refused, and `days`, `request` and `plan` print just this, on standard error, and exit with 2:

    shortfall: peaks.csv: line 2: peak_mw may be split at a comma; remove the comma, or move the unused column away from peak_mw

The rule misses `950,700`, `85,60`, `12,1000`, `12.0,410` and a lakh written as `1,00,000`. If such a row has as many cells as the header, its peak is whichever part is under `peak_mw`, unless that's refused as far too low. Nor does this rule on commas apply to units.csv, where a unit's number often stands beside its capacity, so a capacity typed as `1,200` beside an unused column may be read as 1 or 200. In requests.csv, a limit typed as `0,5` may likewise be read as 0 or 5.

**A peak that's far too low** would attract the outage. So peaks.csv is refused if any peak is a tenth of the file's highest peak or less, even outside the dates asked for. 0 is always refused, so leave out a day whose peak isn't known. Beside 450, 45 is refused and 45.001 isn't. The error names the first such line and the first line with the highest peak, since either may be wrong. Any other mistake in peaks.csv is reported first. The rule misses a wrong peak that's above a tenth, such as 450 for 1450, and a file whose peaks are all too low, as when all are in gigawatts.

**A misspelled `limit_percent`** would drop your limits. So requests.csv is refused if any other heading contains "limit", whatever its case, even if its cells are blank or `limit_percent` is there too. The other files may have such headings. The rule misses a heading without that word, such as `limt_percent` or `max_risk`, so check that each verdict ends with the limit that you gave.

**A row that's joined to the header,** as by appending to a file with no final line break, would be read as more headings. So in all four files, a heading is refused if it begins with a digit, 0 to 9, and holds nothing but digits, `.` and `-`. Spaces and quotes around it don't count. `2027-07-19`, `1410` and `2026` are refused, and `2026 peak` is an unused column. The rule misses a joined row that has no such cell after its first, as when `Surajgarh 3` asks for 10 days with no dates, and `10,Surajgarh 3,,,boiler` is joined to `days,unit,earliest_day,latest_day,note`.

**A unit that's listed twice** is refused, even if the names differ in their case, in the kind or number of spaces between their words, or by invisible or control characters. Those make no difference wherever a unit is named. A tab counts as a space. The rule misses names that only look alike, as with two kinds of hyphen.

**Stray quotes,** such as two ditto marks, make one cell of the lines between them. A row is refused if a quoted cell has a line feed or a carriage return in it, and its cells hold enough commas to hide another row. The rule misses quotes that take in fewer commas than a whole row has, since a spreadsheet may wrap a cell in just that way.

## Exit codes
The program exits with 0, or with 1 if any request is refused, 2 for a mistake in the files or the command line, and 3 if output was lost. A day that's already over `--limit` doesn't change a plan's exit code. A closed pipe, as after `| head`, ends it quietly with 141. Running out of memory ends it with 102, unless the system kills it first.

## Time and memory
A table has a row for each total that could be available, so finer megawatts cost more. On four cores, `days` or `request` for a year, 200 units and 35 GW takes about a second and 80 MB in whole megawatts. In tenths it takes about 11 seconds and 600 MB, and each further decimal place may cost ten times as much again. A few units are enough to do that: with just four of the 200 ending in .75, .3, .125 and .06, it takes about 12 seconds and 750 MB. `capacity`, and a plan that has a refusal, need wider tables and cost more. Rounding `capacity_mw` and `partial_mw` down to whole megawatts avoids the cost, and can only overstate a risk.

A plan of 35 requests for 70 units, each free to fall anywhere in a year, takes about 7 seconds for 13 GW and 16 seconds for 30 GW, in whole megawatts. It takes twice as long if most are refused. Each different limit among the refused requests adds nearly a second for 13 GW.

## What's proved
The compiler has proved that the statements below hold for any units, outages, peaks, requests and limits, as the program read them. Reading them and laying out the answer are [only tested](#whats-only-tested). A "true" figure is the one that comes from trying each unit in each of its states, as src/meaning.stet does. That assumes that units fail independently, and that each peak is certain.

**The files**
- No two units that were read have the same name, and the peaks come out in date order with no day twice. Reading the outages changes no unit's name or figures.
- Once peaks.csv has been cut into rows and trimmed cells, no peak is taken from it if any row meets the rule on commas, whatever the order of its columns. No other row is taken for a split peak.
- Every peak that's read is above 0, and above a tenth of every other. If they all are, none is refused as too low.
- Once a file's header has been cut into trimmed, lower-case headings, no row is read from it if any heading meets the rule on a joined row, wherever it stands. No other heading is taken for a date or a number.
- No request is read if a heading was found to be a misspelled limit. Finding such headings is only tested.

**The risks**
- Every capacity table totals exactly one.
- Each day's shortfall chance and expected missing power are exactly the true ones, with the units under maintenance left out. Capacity equal to demand counts as enough.
- A higher peak, or one unit fewer, never gives a lower shortfall chance.

**A request**
- Every window that's judged has the length that was asked for, and lies within `--from` and `--until`. One that's asked for in weeks begins on a Monday.
- A window is permitted exactly when each of its days has a forecast, is free of the unit's planned outages, and is within the limit with the unit out. No such window is left out.
- Any other window's verdict gives a true reason, and the first day that it applies to.
- If any window is permitted then one of them is approved. No other has fewer expected days short, or as few with less expected missing power, or ties on both and is earlier.
- Unless the limit is 100%, no window is permitted in which a peak is above the capacity that's left in service.

**A plan**
- On each day, a request is held to the lowest of its own limit and those of the approved windows that include the day. So if all the rows have the same limit, from their cells or from `--limit`, each is held to just that.
- The requests take their turns in order. Each gets the least risky window that's permitted by those daily limits, with the earlier approvals in place, and is refused only if there's none. So where limits differ, a plan may refuse what `request` would approve.
- A later turn never changes whether or when an earlier request is approved.
- In the finished plan, a unit is out for just its planned outages and its approved windows.
- With the whole plan in place, every day of every approved window has a forecast and is within that request's limit. Each window has its requested length, lies within its dates, and overlaps no other outage of its unit.
- A refusal shows the free window that needs the least extra power, if any is free. A tie goes to the least risky.
- The power that it names is more than zero, and brings that window within its daily limits. A kilowatt less is enough for none of its free windows. That's for adding this one request to the finished plan, so buying the power and planning again may still not get it approved.
- "Worst day" is the highest of the window's true chances in the finished plan, with the unit out.

**A week's tables**
- The parts of a week follow each other from Monday to Sunday, and a new one begins only where the units under maintenance change.
- On every day of a part, its table names just the units that are under maintenance, and lists just the amounts that the others could give, in order. "Chance" and "Chance of less" are the true ones, rounded up, and the total is 100%. (For one amount, 2^63 - 1 kilowatts, its "Chance" and whether it's listed are only tested.)

**The digits**
- The digits of a chance, an expected missing power or an expected number of days are never less than the fraction that they're made from, and are above it by less than one in the last place. So only zero is printed as zero. That holds with `--exact` too, where it's also checked on every call that no digit is left out.
- A day's line has that day's figures. A window's line has the chance on its worst day and the sum of its days' chances, or no figures if a day has no forecast.

## What's only tested
Apart from those few rules on the files, the proofs begin with the values that were read, and end with the text of each figure. These jobs are only tested:
- Reading the files and the command line, which names count as the same, the check for a row that's hidden by quotes, the lines that an error names, and the exit codes. So it isn't proved that every row is read, that a figure comes from the right column, or that an outage or a request goes to the right unit.
- Passing the right units, days and options from one proved step to the next, such as giving an approval's "Worst day" the finished plan's risks.
- That a column of blank limits changes nothing that's printed, and that one limit on every row prints the same windows, worst days and megawatts as `--limit`.
- The layout: the headings, the order of the lines and columns, the dates, megawatts and words, and the signs `%` and `<`. That includes how `days` groups its days, which days a plan lists as over the limit, and the last line of each.
- That it doesn't crash. Indexes, the sizes of numbers, that no risk is negative, and that a table that's been shortened for speed still covers the peaks that it's used for are checked as it runs.

The tests run all four commands on generated files and options, and compare every word and the exit code with a slow model's. Those grids have up to five units, in round figures. Other generated cases read a unit to its last decimal place, type a peak with a comma or join a row to the header under columns in any order, misspell the limit's heading, leave stray quotes among lines with any ending, and read back figures whose denominators have over 100 digits. One test tries every character of Unicode in a unit's name. test/state_year.sh runs the built program on a year for 200 units. test/season.sh plans 35 requests for 70 units, with one limit and with three, and checks the plans with `days` and `request`.

# Notes

## Open questions about the spec
There are none.

## Rules that must always hold
1. Every capacity table totals exactly one.
2. The figures are exact: the same as going through every way that the units could run, with nothing rounded before it's printed, whatever that costs in time and memory.
3. Capacity exactly equal to demand counts as enough.
4. A unit under maintenance contributes nothing.
5. A window is approved, or listed as permitted, only if every day of it has a forecast, and stays within that request's limit with the unit out. It has its requested length, lies within its dates, and overlaps no other outage of its unit. In a plan, all of that holds with the whole plan in place, whatever the other rows' limits are.
6. A request is refused only if no window is permitted, and no permitted window is less risky than the one chosen, or as risky and earlier. In a plan, that's judged at the request's turn, and later rows never change whether or when it's approved.
7. A printed risk is never less than the true one.
8. A capacity table is true of the units in service on every day under its heading.
9. No row of a file is silently dropped, and no day or unit is counted twice, even because of a character that can't be seen. The one exception is a row that's joined to the header and has no plain date or number after its first cell. It may be lost, and README.md's warning is enough.
10. No risk is printed, and no outage is approved, from a file that meets any rule under "Slips that are refused" in README.md, whatever the order of the file's rows and columns.
11. The megawatts named for a refusal are enough for that window, and a kilowatt less is enough for none of its free windows.
12. It makes no difference where a request's limit is given. A blank `limit_percent` cell is the same as having no such column, and one limit on every row yields the same windows, worst days and megawatts as that limit given by `--limit`.

## Other rules
These are the ones that neither SPEC.md nor README.md gives.

### The files
- The files have to be UTF-8, and one that's a link to somewhere outside the folder is refused.
- units.csv and peaks.csv each need at least one row. outages.csv has to exist, so that a misnamed file can't pass for having no outages. So does requests.csv for `plan`. `capacity` doesn't read peaks.csv.
- Column names match whatever their case, and spaces around a cell are ignored. Columns may come in any order, but no two may have the same name, unless it's blank. Nothing may come between a quoted cell and its commas.
- A header is refused first for a joined row, then for a misspelled limit, and only then for a repeated or missing column.
- A quoted cell may run over several lines, and there a lone carriage return counts as a line feed, even in an error's line number. The commas that are enough to hide a row are 5 in units.csv, 3 in requests.csv with or without `limit_percent`, 2 in outages.csv and 1 in peaks.csv.
- A row whose peak may be split is refused for that, even if its date or its peak is wrong too. But a file that isn't valid CSV, as with `1, "410"`, is refused for that first. Only CSV's own quotes are ignored around a cell, so `'410'` doesn't begin with a digit.
- "Unit 1", "Unit1" and "Unit-1" are three units. An invisible character in place of the space gives "Unit1", even if a font draws it as a gap. But a control character that's a space counts as one, and so does a blank braille cell or musical note (U+2800, U+1D159).
- An outage is refused if its unit is unknown, or it ends before it begins. A unit's outages may overlap.
- Peaks may be in any order, and may skip days. A day that's listed twice is refused.
- A row of requests.csv whose dates are too close for its length, or lie outside the forecast, is no mistake. It's refused for having no free window.

### The commands
- An option that takes a value is refused if it's given twice.
- A chance exactly at the limit is within it.
- A window isn't listed at all if its first day has no forecast, or it runs past the forecast's last day.
- A window's verdict gives one reason: no forecast, or else already out, or else over the limit.
- `days` has a heading for each part of a week, from its first forecast day to its last. The same units are under maintenance on every date between them, even one that has no forecast.
- A figure that's above zero, but too small to show, is printed with `<`.

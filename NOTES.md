# Notes

## Open questions about the spec
- Is it enough to warn of a joined row that the rule on headings misses? Such a row is still lost if none of its later cells is a plain date or number, as README.md shows. That falls short of rule 9, but the owner asked for the check to stay simple.
- Should names that only look alike be one unit? Rule 17 is taken to cover the characters that draw nothing. "Unit-1" with a non-breaking hyphen (U+2011) is still another unit. So is "Unit 1" with an invisible character in place of its space, which counts as "Unit1", even if a font draws it as a gap.

## Rules that must always hold
1. Every capacity table totals exactly one.
2. The figures are exact: the same as going through every way that the units could run, with nothing rounded before it's printed.
3. Capacity exactly equal to demand counts as enough.
4. A unit under maintenance contributes nothing.
5. A window is approved, or listed as permitted, only if every day of it has a forecast, and stays within the risk limit with the unit out.
6. If any window is permitted, the request is approved, and no permitted window is less risky than the one chosen, or as risky and earlier.
7. A printed risk is never less than the true one.
8. A capacity table is true of the units in service on every day under its heading.
9. No row of a file is silently dropped, and no unit or day is counted twice.
10. No risk is printed, and no outage is approved, from a peaks.csv in which any row's peak may be split at a comma, by the rule in README.md, whatever the order of its columns.
11. With the whole plan in place, every day of every approved window has a forecast and is within that request's limit, whatever the other rows' limits are. Each window has its requested length, lies within its dates, and overlaps no other outage of its unit.
12. A plan refuses a request only if no window was permitted at its turn, and later rows never change whether or when an earlier one is approved.
13. The megawatts named for a refusal are enough for that window, and a kilowatt less is enough for none of its free windows.
14. A blank `limit_percent` cell is the same as having no such column.
15. Giving every row the same limit yields the same windows, worst days and megawatts as giving that limit by `--limit`.
16. No risk is printed, and no outage is approved, from a file that's refused by the rules under "Slips that are refused" in README.md, whatever the order of its rows and columns.
17. No unit is counted twice because of a character that can't be seen.

## Other rules
- Units fail independently of each other, and a forecast peak is taken as certain.
- The least risky window has the fewest expected days short with the unit out, which is the sum of its daily chances. A tie goes to the least expected missing power, and then to the earliest window.
- Each request or plan states its limit on a day's shortfall chance, and a chance exactly at the limit is within it.
- A request is for whole weeks from a Monday, or for a number of days from any weekday, and never both. Planned outages may begin and end on any day, so a week in which one does has a table for each of its parts.
- Expected missing power is in megawatts at the day's peak. It's an average over all outcomes, with 0 for those that have enough.
- Capacities are exact to the kilowatt, and the program never rounds them, whatever that costs in time and memory.
- Unit names and column names match whatever their case, and spaces around a cell are ignored. Columns may come in any order, but no two may have the same name, unless it's blank. Nothing may come between a quoted cell and its commas.
- Unused columns are ignored, except by rule 10, which applies to peaks.csv alone, and by rule 16.
- A row whose peak may be split is refused for that, even if its date or its peak is wrong too. But a file that isn't valid CSV, as with `1, "410"`, is refused for that first. Only CSV's own quotes are ignored around a cell, so `'410'` doesn't begin with a digit.
- A header is refused first for a joined row, then for a misspelled limit, and only then for a repeated or missing column.
- Unit names also match whatever the kind or number of spaces between their words, and invisible characters don't count. Those include the control characters, apart from the ones that are spaces, such as a tab. A blank braille cell or musical note (U+2800, U+1D159) counts as a space. "Unit 1", "Unit1" and "Unit-1" are three units.
- A unit or a forecast day that's listed twice is refused, and so is an outage for an unknown unit or one that ends before it begins. A unit's outages may overlap.
- A row of requests.csv whose dates are too close for its length, or lie outside the forecast, is no mistake. It's refused for having no free window.
- A day that's over `--limit` doesn't change a plan's exit code, and stops a window only if it's over the limit that the window is held to on that day.
- On each day, a request in a plan is held to the lowest of its own limit and those of the approved windows that include the day. At its turn, those are the earlier rows' windows. For a refusal's megawatts, they're all those of the finished plan. So a higher limit never takes another approved window over its own. A planned outage or a refused request sets no limit for others.
- A quoted cell may run over several lines, and there a lone carriage return counts as a line feed, even in an error's line number. But if that row's cells hold enough commas for another row (5 in units.csv, 3 in requests.csv with or without `limit_percent`, 2 in outages.csv, 1 in peaks.csv), it's refused, since stray quotes may have hidden one.
- units.csv and peaks.csv each need at least one row. outages.csv has to exist, so that a misnamed file can't pass for having no outages. So does requests.csv for `plan`, the only command that reads it. `capacity` doesn't read peaks.csv.
- Peaks may be in any order, and may skip days. A window isn't listed at all if its first day has no forecast, or it runs past the forecast's last day.
- `days` has a heading for each part of a week, from its first forecast day to its last. The same units are under maintenance on every date between them, even one that has no forecast.
- A window's verdict gives one reason, with the first day that it applies to: no forecast, or else already out, or else over the limit.
- Today's date plays no part, so a window in the past can be approved unless `--from` rules it out.
- Only a figure that's exactly zero is printed as zero. One that's too small to show is printed with `<`.
- A capacity table leaves out amounts that have no chance at all.
- An option that takes a value is refused if it's given twice.
- The files have to be UTF-8, and one that's a link to somewhere outside the folder is refused.

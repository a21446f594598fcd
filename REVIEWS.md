# Reviews

## 2027-01-08, at 9047926
**No bug found.**

### What was tried
- 2,000 random grids of up to 7 units, against a separate model in exact fractions. Every word and exit code of all four commands matched, with and without `--exact`. The grids had mixed limits from 0 to 100, ties, kilowatts, 16-place chances, gaps in the forecast, leap days, repeated requests and shuffled columns.
- Odd files and options: byte-order marks, ditto marks, wrapped cells, blank and repeated headings, Devanagari and control characters in names, files that were doubled, empty, cut short or linked, the calendar's ends, the largest numbers and a full disk. Nothing panicked.
- Large input: a year for 200 units (`days` 1 s, `capacity --exact` 23 s), a ten-year forecast (2 s), and 35 requests for 70 units (9 s).

### For the owner to decide
Each of these was seen, and could hurt a user, but an owner could fairly accept it. The files are those in example/, except as shown.

1. **A misspelled `limit_percent` heading drops every row's limit without a warning.** With `--limit 4`, the row `Surajgarh 3,10,,,1` is refused, as it should be. Headed `limit percent`, or with a zero-width space after `limit_percent`, it's approved at 1.917821%, over the 1% that was meant. Should a near miss be refused?
2. **A peaks.csv that's cut short inside its last number is still read.** Without its last two bytes, 1 August's peak is 119 MW and not 1190. `request` for Nadipur 1, with `--limit 1 --days 1 --from 2027-08-01`, then approves a day whose true risk is 6.637471%. CSV needs no final line break, so should the program require one?
3. **The commas that README.md warns of can get an outage approved.** Under `…,note,limit_percent`, the row `Surajgarh 3,10,,,0,5` is approved at 1.917821% with "(limit 5%)". In peaks.csv, `1410,5` under `date,note,peak_mw` is read as 5 MW, and `1,00,000` before two unused columns as 1 MW. In units.csv, `1,200` before an unused column is 1 MW. The rule for those two files is settled, but should a limit have one?
4. **An approval's low limit binds other rows,** which is the open question in NOTES.md. Take one-day requests for 2027-07-25. After Ghatkot Hydro at 1%, Nadipur 1 at 30% shows `4.591959%  refused: needs 154 MW more (limit 30%)`, with no sign of which limit stopped it. A later row counts too: Nadipur 1 at 1.5% needs 121.5 MW if Ghatkot Hydro follows at 4%, and 154 MW if it follows at 1%. Should the verdict name the limit that binds?
5. **Refusals' megawatts can't be added up.** With `--limit 1.5`, one-day requests for 2027-07-25 say that Nadipur 1 needs 59 MW and Nadipur 2 needs 81.5 MW. With all 140.5 MW bought, Nadipur 2 is still refused. That's as the ticket asked, but the printed plan doesn't say that each figure is for that request alone.
6. **A plan well beyond the ticket's size takes minutes.** 100 requests for 200 units over a year, in whole megawatts, took 127 s. The plan for 70 units took 88 s and 740 MB once four capacities ended in .75, .3, .125 and .06.
7. **The check for hidden rows doesn't take a lone CR as a line's end.** If two rows of peaks.csv both end in a ditto mark, and only a CR is between them, the second day is lost. That's unlikely, since a lone CR outside quotes is refused.

# Notes

## Open questions
None.

## Rules that must always hold
1. A curve counts exactly the rooms held on that day, including those changed or canceled later.
2. A holiday night is compared with the same holiday, whatever date it fell on, and with nothing else.
3. An ordinary night is compared only with ordinary nights of its weekday and season.
4. A night is compared only with nights that are over, at the same hotel, and that the records cover.
5. A night with too few matches gets no forecast, and every other night gets one.
6. At the same size, a night that has sold less never looks safer than it would have if it had sold more.
7. A cancellation that names only part of a stay never silently removes all of it, whatever its sign.
8. Every warning that a run prints is on the chart that it saves, and the chart has no other.
9. Adding a day-use booking, dated by the as-of day, to a hotel's rows changes no count, match or forecast.
10. No likely count, range or usual is above the night's size, yet every curve counts every room held.
11. A closed night is never a match, and never gets a forecast.
12. Last year's figures and curve count exactly the rooms held on those days.
13. `--last-year` changes no match, forecast, outlook or warning.
14. Respelling a name in case, with `I`, `İ` or `ı` for `i`, with other spaces, or with `’` for `'`, changes no
    count, match or forecast.
15. On the chart, a name never covers or reorders the words and numbers beside it.

## Other rules
- A forecast needs three matches, and a season is the 21 days on either side of the night's date, in any
  year, unless the options say otherwise.
- A no-show counts. A night's final count is what was held at the end of its own day, even if a
  reservation is canceled the next morning.
- A row of the rooms list gives its hotel's size from that night until the hotel's next row by date. It's
  from 0, which means closed, to 1,000,000. A second row for one hotel and date is a bad row, even if it
  agrees with the first. `--out` may not be the rooms list, or either of the other inputs.
- Before a hotel's first row in the rooms list, its size is unknown. Such a night has no cap, and isn't
  left out as a match.
- A past night, even a holiday, is no match if its size was less than three quarters of the coming night's.
  Only the remaining matches count toward `--min-matches`. A closed coming night has none.
- Likely, both ends of the range and usual are each worked out in full, and then capped at the night's
  size. A night is a sell-out, which ranks above strong, if likely equals its size. Otherwise it's judged
  from the capped figures, so an overbooked night can be WEAK if its matches lost many rooms.
- The chart's dashed path to the likely count is a forecast, so it's capped too. It still begins at all the
  rooms that are held today.
- Occupancy is likely as a percentage of the size, rounded down.
- `--last-year` is no exception to rules 2 and 3.
- For an ordinary night, last year's is 364 days earlier, if that's an ordinary night in its season. For a
  holiday, it's the same night of the same holiday that's nearest to 364 days earlier, and less than 182 days
  from there. Of two that are as near, it's the earlier. On a night with two holidays, either will do.
- There's no night to compare with if either night is closed, or if last year's isn't over, is before the
  hotel's records or is before `--history-from`. No other night stands in for it. Other differences in size
  and the number of matches don't matter, and last year's figures are never capped.
- A canceled reservation can be reinstated only under a new id.
- Dates in a row that share a holiday's name are matched night by night, the second with earlier second nights.
- Days left are counted to each night of a stay, and not to the stay's first night.
- Rows may come in any order. Within a day, the booking comes first, then the changes in the file's
  order, and then the cancellation. Only the state at the end of the day counts.
- One bad row stops the run, and so does a history that can't have happened, such as a change before
  its booking. That includes rows after `--as-of`, which otherwise change no count.
- A cancellation is compared with the stay that it ends, which is the last change, or else the booking.
  It's partial, and so a bad row, if its rooms, without any minus sign, are fewer than that stay's, or its
  arrival is later, or its departure is earlier. An empty cell says nothing, and nor do rooms of 0. Any other
  cancellation ends the stay.
- A day-use booking or change, which departs on its day of arrival, holds no room on any night while it
  stands. It doesn't begin a hotel's records, and isn't a stay that began. Otherwise it's like any row: it
  can't be canceled in part, and its date counts. It's a bad row if its rooms are 0 or empty, and so is
  an earlier departure.
- A hotel's records begin on the first night that ended with a room held, or at `--history-from` if
  that's later. Use it if an export's first nights are incomplete. From then on, an empty night is a
  real match with no rooms.
- The night of the as-of day is over, and the coming nights begin on the next day.
- It warns once for a hotel if any of its matches is fewer than 90 days after the date of its earliest row,
  of whatever kind. The warning gives the date 90 days after that row, or 9999-12-31 if there's no such date.
  Last year's night counts only if it's a match.
- It warns of each hotel whose latest row is before the as-of day.
- It warns if a match is among more than 90 nights in a row on which no stay began at its hotel. Closed
  nights don't count toward the 90, but the warning's dates take them in. One stray old row causes it,
  and so does a closed season that isn't in the rooms list. A hotel with a hole in its records keeps its
  forecasts, and a hole of 90 nights or fewer gets no warning.
- It warns once for each hotel that holds more rooms than its size on any coming night, open or closed.
  The warning has the number of those nights, and the first of them.
- It warns of each hotel in the rooms list that's nowhere in the reservations file, whatever `--hotel` and
  `--as-of` say. The name is spelled as in that hotel's first row in the list.
- It warns if there's no `--as-of` and the file's latest row is more than a day in the future.
- It warns of each listed night whose holiday has no listed night in the 400 days after it, if a coming
  night is 320 to 400 days after it, both included. The name is spelled as in that night's first row.
- Each warning is printed once: the future date's, then the holidays' by date and name, then the rooms
  list's by name, then each hotel's, with its earliest row first and its overbooking last. None changes a
  forecast or the exit code.
- The chart has the warnings in the same words and order, each in a yellow box, and wrapped to fit. A
  hotel's are under its heading, and the others are under the title and the legend.
- A night with two holidays is matched with both.
- February 29 has the season of the 28th, so it doesn't count as one of a season's days.
- The median of an even number of counts is the mean of the middle two, rounded down.
- A holiday's name is cut short enough to clear the count of matches, going by its letters' widths. The tooltip
  and the table have all of it. The widths depend on the viewer's fonts, so a name that's long or isn't all
  ASCII is squeezed or stretched to the width that was allowed for it.
- On the chart, a name that's written from right to left reads in its own direction, in the place where any
  other name would be. Headings, captions and tooltips leave out a name's invisible direction controls.
- A night with no forecast still shows its curve and any matches, and a closed night shows its curve.
- An open night of known size has a line at that size, within its panel's scale, and shows the size and any
  occupancy. Sell-outs and closed nights are marked in words and by color. A hotel's heading counts each
  kind if it has any, and doesn't count closed nights under "no forecast".
- A night with last year's figures has that night's whole curve as a thin line, within its panel's scale.
  Its tooltip has that night's date, before the matches.
- With `--rooms`, the legend explains the size's line, and with `--last-year`, last year's. With either, so
  that they aren't cut off, long numbers get wider margins, and a long hotel name or line of figures gets
  smaller letters.
- Hotels, holidays, columns and events are named without regard to case, and "cancelled" is accepted.
  Reservation ids are exact, and each hotel has its own. Other columns and empty rows are ignored.
- In a hotel's or a holiday's name, any white space counts as a space, even a tab or a line break. A hotel is
  shown as in its first row in the file, and a holiday as in that night's first row.
- The files must be UTF-8. A column that's used may appear only once, and each row that isn't empty must
  have as many cells as the header.
- A reservation has at most 1,000,000 rooms, and `--nights` and `--days` are at most 731.

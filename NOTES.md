# Notes

## Open questions
- May a day-use row give 0 rooms, or leave them empty? It's a bad row, as any such booking is.

## Rules that must always hold
1. A curve counts exactly the rooms held on that day, including those changed or canceled later.
2. A holiday night is compared with the same holiday, whatever date it fell on, and with nothing else.
3. An ordinary night is compared only with ordinary nights of its weekday and season.
4. A night is compared only with nights that are over, at the same hotel, and that the records cover.
5. A night with too few matches gets no forecast, and every other night gets one.
6. A night that has sold less never looks safer than it would have if it had sold more.
7. A cancellation that names only part of a stay never silently removes all of it.
8. Every warning that a run prints is on the chart that it saves, and the chart has no other.
9. Adding a day-use booking, dated by the as-of day, to a hotel's rows changes no count, match or forecast.

## Other rules
- A forecast needs three matches, and a season is the 21 days on either side of the night's date, in any
  year, unless the options say otherwise.
- A no-show counts. A night's final count is what was held at the end of its own day, even if a
  reservation is canceled the next morning.
- A forecast doesn't stop at a hotel's size, for now.
- A canceled reservation can be reinstated only under a new id.
- Dates in a row that share a holiday's name are matched night by night, the second with earlier second nights.
- Days left are counted to each night of a stay, and not to the stay's first night.
- Rows may come in any order. Within a day, the booking comes first, then the changes in the file's
  order, and then the cancellation. Only the state at the end of the day counts.
- One bad row stops the run, and so does a history that can't have happened, such as a change before
  its booking. That includes rows after `--as-of`, which otherwise change no count.
- A cancellation is compared with the stay that it ends, which is the last change, or else the booking.
  It's partial, and so a bad row, if its rooms are at least 1 and fewer than that stay's, or its arrival
  is later, or its departure is earlier. An empty cell says nothing. Any other cancellation ends the stay.
- A day-use booking or change, which departs on its day of arrival, holds no room on any night while it
  stands. It doesn't begin a hotel's records, and isn't a stay that began. Otherwise it's like any row: it
  needs its rooms, can't be canceled in part, and its date counts. An earlier departure is a bad row.
- A hotel's records begin on the first night that ended with a room held, or at `--history-from` if
  that's later. Use it if an export's first nights are incomplete. From then on, an empty night is a
  real match with no rooms.
- The night of the as-of day is over, and the coming nights begin on the next day.
- It warns of each hotel whose latest row is before the as-of day.
- It warns if a match is among more than 90 nights in a row on which no stay began at its hotel. One
  stray old row causes that, and so does a closed season. A hotel with a hole in its records keeps its
  forecasts, and a hole of 90 nights or fewer gets no warning.
- It warns if there's no `--as-of` and the file's latest row is more than a day in the future.
- It warns of each listed night whose holiday has no listed night in the 400 days after it, if a coming
  night is 320 to 400 days after it, both included. The name is spelled as in that night's first row.
- Each warning is printed once: the future date's, then the holidays' by date and name, then each
  hotel's. None changes a forecast or the exit code.
- The chart has the warnings in the same words and order, each in a yellow box, and wrapped to fit. A
  hotel's are under its heading, and the others are under the title and the legend.
- A night with two holidays is matched with both.
- February 29 has the season of the 28th, so it doesn't count as one of a season's days.
- The median of an even number of counts is the mean of the middle two, rounded down.
- A holiday's name that's too long for its panel is cut short. The tooltip and the table have all of it.
- A night with no forecast still shows its curve and any matches.
- Hotels, holidays, columns and events are named without regard to case, and "cancelled" is accepted.
  Reservation ids are exact, and each hotel has its own. Other columns and empty rows are ignored.
- The files must be UTF-8. A column that's used may appear only once, and each row that isn't empty must
  have as many cells as the header.
- A reservation has at most 1,000,000 rooms, and `--nights` and `--days` are at most 731.

# Notes

## Rules that must always hold
1. Every curve, and each of last year's figures, counts exactly the rooms held on its day. That includes rooms
   that were changed or canceled later, and rooms beyond the hotel's size.
2. A night is compared only with nights that are over, at the same hotel, and that the records cover. A holiday
   is compared only with the same holiday, whatever date it fell on, and an ordinary night only with ordinary
   nights of its weekday and season. All of this holds for last year's night too.
3. A night with too few matches gets no forecast, and every other night gets one. A closed night has no matches,
   and is never a match.
4. No likely count, range or usual is above the night's size.
5. At the same size, a night that has sold less never looks safer than it would have if it had sold more.
6. A cancellation that names only part of a stay never silently removes all of it, whatever its sign.
7. No count, match or forecast is changed by adding a day-use booking that's dated by the as-of day, or by
   respelling a name in a way that README.md counts as the same name.
8. `--last-year` changes no match, forecast, outlook or warning.
9. Every warning that a run prints is on the chart that it saves, and the chart has no other.
10. On the chart, a name never covers or reorders the words and numbers beside it.

## Other rules
These are the rules that neither SPEC.md nor README.md gives.

### The files
- The files must be UTF-8. Columns and events are named without regard to case, and "cancelled" is accepted. A
  column that's used may appear only once. Empty rows are ignored, and any other has as many cells as the header.
- A booking or a change has 1 to 1,000,000 rooms, even for day use, and can't depart before it arrives. A size is
  at most 1,000,000, and `--nights` and `--days` are at most 731.
- One bad row stops the run, even if it's after `--as-of`. Rows after that day otherwise change no count.
- `--out` may not be one of the inputs.
- Any white space in a name counts as a space, even a tab or a line break. A hotel is shown as in its first row in
  the file, and a holiday as in that night's first row.

### Counting rooms
- Rows may come in any order. Within a day, the booking comes first and the cancellation last, and only the state
  at the end of the day counts. So a no-show that's canceled the next morning is in its night's final count.
- A cancellation is compared with the last change, or else the booking. It's partial if it names fewer rooms than
  that stay, a later arrival or an earlier departure. A canceled reservation can be reinstated only under a new id.
- A day-use stay doesn't count as a stay that began, but its row's date counts like any other's.
- Days left are counted to each night of a stay, and not to the stay's first night.

### Matches and forecasts
- The night of the as-of day is over, and the coming nights begin on the next day.
- Once a hotel's records have begun, an empty night is a real match with no rooms.
- Dates in a row that share a holiday's name are one long holiday. A night with two holidays is matched with both.
- February 29 has the season of the 28th, so it doesn't count as one of a season's days.
- The median of an even number of counts is the mean of the middle two. It's rounded down, and so is occupancy.
- Likely, the range and usual are each worked out in full, and then capped if the size is known. The outlook goes
  by the capped figures, so an overbooked night can be WEAK if its matches lost many rooms. A sell-out ranks above
  strong.
- For a holiday, last year's night is the nearest to 364 days earlier, and less than 182 days from there. Of two
  that are as near, it's the earlier, and on a night with two holidays, either will do. If that night can't be
  compared with, no other stands in for it. Unlike a match, it may be of any size but 0.

### Warnings
Each is printed once, in this order, and none changes a forecast or the exit code.
1. The file's latest row is more than a day in the future, and there's no `--as-of`.
2. A holiday isn't listed again. These go by date and then name, and both 320 and 400 days count as about a year.
3. A hotel in the rooms list is nowhere in the reservations, whatever `--hotel` and `--as-of` say. These go by
   name, which is spelled as in the hotel's first row in that list.
4. Then come each hotel's own:
   - A match is too near its earliest row, of whatever kind. Last year's night counts only if it's a match. The
     second date is 90 days after that row, or 9999-12-31 if there's no such date.
   - Its latest row is before the as-of day.
   - A match is among more than 90 nights in a row on which no stay began, so a shorter hole gets no warning.
     Closed nights don't count toward the 90, but the warning's dates take them in. One stray old row causes it,
     and so does a closed season that isn't in the rooms list.
   - It's overbooked on some coming nights, open or closed. The warning has their number, and the first of them.

### The chart
- The warnings have their printed words and order, and each is wrapped to fit a yellow box. A hotel's are under
  its heading, and the others are under the title and the legend.
- Every night shows its curve and any matches, even if it has no forecast. The dashed path to the likely count is
  capped at the size, but begins at all the rooms that are held today.
- An open night of known size shows that size and any occupancy. Sell-outs and closed nights are marked in words
  too. A hotel's heading counts each of those kinds if it has any, and leaves closed nights out of "no forecast".
- A tooltip has last year's date before the matches.
- With `--rooms`, the legend explains the size's line, and with `--last-year`, last year's. Only with one of those
  options do long numbers get wider margins, and a long hotel name or line of figures smaller letters.
- A holiday's name is cut short enough to clear the count of matches, and the tooltip and the table have all of
  it. If it's long or isn't all ASCII, it's squeezed or stretched to the width that was allowed for it.
- A name that's written from right to left reads in its own direction, in the place where any other would be.
  Headings, captions and tooltips leave out a name's invisible direction controls.

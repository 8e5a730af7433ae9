# pace

Warns a hotel chain of nights that will sell poorly. It rebuilds how many rooms were held on each day
before each night, and compares every coming night with past nights like it. It prints a table, and
saves an SVG calendar that shows each night's curve over its matches' band, with its likely final count.

## Try it

    stet build -o tmp/pace
    stet build demo/invent.stet --dev -o tmp/invent
    tmp/invent > tmp/reservations.csv
    tmp/pace tmp/reservations.csv demo/holidays.csv -o tmp/pace.svg

Open tmp/pace.svg in a browser. Weak nights are red, and pointing at a night lists its matches. This
takes a closer look at one hotel, as it stood on an earlier day:

    tmp/pace tmp/reservations.csv demo/holidays.csv --hotel "Harbor Inn" --as-of 2025-04-16 --nights 4 -o tmp/easter.svg

`--help` lists the options. It exits with 1 for a bad row, 2 for a bad option or a file that can't be
read, and 3 if output was lost.

## What it reads

The reservations have a row for each booking, change and cancellation. A change gives the whole new stay,
and a cancellation ends all of it. A cancellation that names only some of the rooms or nights is a bad
row, so use a change for that. A stay that departs on its day of arrival is for day use, and holds no room
on any night.

    hotel,reservation,event,date,arrival,departure,rooms
    Harbor Inn,R1,booked,2026-01-05,2026-04-03,2026-04-05,2
    Harbor Inn,R1,changed,2026-02-11,2026-04-03,2026-04-06,1
    Harbor Inn,R1,canceled,2026-03-20,,,

If a reservation changes twice in a day, list the later change last. In an export that's sorted newest
first, the earlier change wins, with no warning. The counts are then wrong, and a later cancellation is
compared with the wrong stay.

The holidays have a row for each night. List the past years too, under the same name, since a night
that isn't listed is ordinary. Fixed holidays, fairs and closures can go in the same list.

    date,holiday
    2025-04-18,Easter
    2025-04-19,Easter
    2026-04-03,Easter
    2026-04-04,Easter

A long holiday is matched night by night, so list the same span in each year. If one year starts a night
earlier, each of its nights is paired with the wrong one, such as a Thursday with Good Fridays. That can
give a false WEAK or hide a real one, with no warning. A night that only some years have gets fewer matches.

## What it shows

- **held**: the rooms held at the end of the latest row's day, or of `--as-of`.
- **matches**: the hotel's past nights on the same holiday. For an ordinary night, they are the
  ordinary nights on its weekday within 21 days of its date, in any year (`--season`).
- **likely**: what's held, plus the median of what the matches went on to gain or lose from the same
  number of days out. **range** uses the worst and the best of them. With fewer than 3 matches there's
  no forecast (`--min-matches`). It doesn't know a hotel's size, so a count above that means a sell-out.
- **usual**: the matches' median final count.
- **outlook**: WEAK or strong if likely is more than 15% below or above usual (`--margin`).

Missing rows look like nights that didn't sell, which can hide a weak night or invent one. So it warns if
a hotel's rows stop early, or if its matches come from a long stretch with no new stays. Check the rows
before you trust that hotel's forecasts.

It also warns if a holiday was listed about a year before a coming night (320 to 400 days), and isn't
listed again within 400 days. A one-off event gets that warning too, and a missing past year gets none.

The warnings go to standard error, and are on the chart too.

## What's proved and what's tested

Proved, of the rows once they have been read:
- Each reservation gets all of its own rows, and none of another's or of another hotel's. On any day it
  holds what its latest row by then says.
- A history that can't have happened is refused, and a cancellation never frees a room or a night that its
  row leaves out. A history is refused only if it can't have happened, or is canceled in part.
- Every listed holiday is on its date, no other is, and a long holiday's nights are numbered from its first.

Proved, of one hotel's reservations and the holidays:
- Every point of every curve is exactly the rooms held on that day. A later change or cancellation
  doesn't alter it.
- A night's matches are exactly the nights like it that are over and on the hotel's record, each once.
  For a holiday, those are the same night of the same holiday. For an ordinary night, they are the ordinary
  nights of its weekday and season. The record runs from the first night that ended with a room held, or
  from `--history-from` if that's later, up to the as-of day.
- A night has no forecast exactly when it has too few matches. Otherwise likely, range, usual and outlook
  are as described above, from that night's own rooms, days left and matches. No forecast is below 0.
- If the nights that are over sold the same, a night with fewer rooms held never gets a higher forecast
  or a better outlook, and doesn't lose its forecast.
- Adding a reservation that's only ever for day use changes no count, match or forecast, as seen from the
  same as-of day.
- No count on the chart is larger than its panel's scale.

Those proofs are about the rows as they're given. They can't tell that a row is missing or misdated.

Only tested:
- Reading CSV, dates and options, accepting every valid row, and ignoring the case of names.
- The steps that join the proved parts: collecting the reservations into hotels, `--hotel`, and the default
  as-of day.
- Refusing a partial cancellation of a day-use stay, which has no nights for the proof to speak of.
- The table, the warnings, the exit codes, and the rest of the chart: its layout, and which count goes where.
- That the chart has just the warnings that are printed, and that they fit, going by their letters' usual widths.
- That comparing the nights doesn't take far longer than reading the rows.

To cover those, tests run the whole command on invented chains. They compare the table, the hotels' and
holidays' warnings, and the chart as read by its own axes, with a slow version that shares no code
with the program (src/by_hand.tests).

Checked at run time: that sums don't overflow and indexes are in range. The proofs are about runs that
finish, and don't rule out a stop at one of those checks.

# pace

Warns a hotel chain of nights that will sell poorly. It rebuilds how many rooms were held on each day
before each night, and compares every coming night with past nights like it. It prints a table, and
saves an SVG calendar that shows each night's curve over its matches' band, with its likely final count.

## Try it

    stet build -o tmp/pace
    stet build demo/invent.stet --dev -o tmp/invent
    tmp/invent > tmp/reservations.csv
    tmp/pace tmp/reservations.csv demo/holidays.csv --rooms demo/rooms.csv --last-year -o tmp/pace.svg

Open tmp/pace.svg in a browser. Weak nights are red, sell-outs have a green panel and closed nights a
gray one. Pointing at a night lists its matches. In this rooms list, Central Hotel is cut to 140 rooms for a
week. Harbor Inn closes for two nights that already have guests, so it gets a warning.

This takes a closer look at one hotel, as it stood on an earlier day:

    tmp/pace tmp/reservations.csv demo/holidays.csv --hotel "Harbor Inn" --as-of 2025-04-16 --nights 4 -o tmp/easter.svg

`--help` lists the options. It exits with 1 for a bad row, 2 for a bad option or a file that can't be
read, and 3 if the table or the chart was lost. A lost warning doesn't change the exit code.

## What it reads

The reservations have a row for each booking, change and cancellation. A change gives the whole new stay,
and a cancellation ends all of it. A cancellation that names only some of the rooms or nights is a bad
row, so use a change for that. A minus sign in a cancellation's rooms is ignored. A stay that departs on its
day of arrival is for day use, and holds no room on any night.

    hotel,reservation,event,date,arrival,departure,rooms
    Harbor Inn,R1,booked,2026-01-05,2026-04-03,2026-04-05,2
    Harbor Inn,R1,changed,2026-02-11,2026-04-03,2026-04-06,1
    Harbor Inn,R1,canceled,2026-03-20,,,

If a reservation changes twice in a day, list the later change last. In an export that's sorted newest
first, the earlier change wins, with no warning. The counts are then wrong, and a later cancellation is
compared with the wrong stay.

The holidays have a row for each night. List the past years too, under the same name, since a night
that isn't listed is ordinary. Fixed holidays and fairs can go in the same list.

    date,holiday
    2025-04-18,Easter
    2025-04-19,Easter
    2026-04-03,Easter
    2026-04-04,Easter

A long holiday is matched night by night, so list the same span in each year. If one year starts a night
earlier, each of its nights is paired with the wrong one, such as a Thursday with Good Fridays. That can
give a false WEAK or hide a real one, with no warning. A night that only some years have gets fewer matches.

The rooms list (`--rooms`) is optional. A row gives a hotel's size from that night until its next row by
date, and 0 means closed. Before a hotel's first row, its size is unknown.

    hotel,from,rooms
    Harbor Inn,2022-01-01,120
    Harbor Inn,2025-03-10,0
    Harbor Inn,2025-05-12,120

A hotel that grows by more than a third loses its earlier matches, unless its earlier size is left out of
the list. A night of unknown size is never left out as a match, so do that only if those nights
weren't closed.

Hotels' and holidays' names are compared and sorted without regard to case, in all three files and in
`--hotel`. `I`, `İ` and `ı` count as `i`, any run of spaces as one, no-break ones included, and `’` as `'`.
Other differences, such as an accent or an invisible mark, still make another name. Reservation ids are exact.

These get no warning:
- A mistyped year in a stay counts as written.
- Other columns, such as `to` or `end`, are ignored, and a stray quote in one can swallow rows.
- The latest row's day counts as over, so a morning's export needs `--as-of` the day before.

## What it shows

- **held**: the rooms held at the end of the latest row's day, or of `--as-of`.
- **ly-held**, **ahead** and **ly-final**, with `--last-year`: what last year's night held with the same
  number of days left, held minus that, and last year's night's final count. They're never capped, and
  don't need a forecast.
- **matches**: the hotel's past nights on the same holiday. For an ordinary night, they are the
  ordinary nights on its weekday within 21 days of its date, in any year (`--season`). A past night is left
  out if its size was less than three quarters of the coming night's, as a closed one's always is.
- **likely**: what's held, plus the median of what the matches went on to gain or lose from the same
  number of days out. **range** uses the worst and the best of them. With fewer than 3 matches there's
  no forecast (`--min-matches`).
- **usual**: the matches' median final count.
- **size** and **occupancy**, with `--rooms`: the night's size, which is a line on the chart, and likely as a
  percentage of it. Likely, range and usual are capped at the size. Held, the curves and the band aren't.
- **outlook**: sell-out if likely equals the size. Otherwise WEAK or strong if likely is more than 15% below
  or above usual (`--margin`). A closed night reads closed, and has no matches and no forecast.

Last year's night is at the same hotel, 364 days earlier, so that the weekday is the same. A holiday is
compared with the same night of last year's holiday instead, wherever it fell within half a year of that.
The chart has last year's whole curve as a thin magenta line, and pointing at the night gives its date.

The three columns read `-`, and there's no line, if there's no night to compare with:
- Either night is closed.
- Last year's is before the hotel's records or `--history-from`, or isn't over yet.
- The night is a holiday, and the same night of it isn't listed for last year.
- The night is ordinary, and last year's was a holiday or is out of its season. The two dates are a day or
  two apart, so only a `--season` of 0 or 1 can put it out of season.

Missing rows look like nights that didn't sell, which can hide a weak night or invent one. So it warns if
a hotel's rows stop early, or if its matches come from a long stretch with no new stays. Check the rows
before you trust that hotel's forecasts.

An export of recent bookings lacks the older ones for its first nights. So it warns if a match is fewer than
90 days after the hotel's earliest row. Add the older rows, or give `--history-from` the warning's second
date. Rows can't show what's missing, so a new hotel can get this warning too, and one stray old row
silences it.

It also warns if a holiday was listed about a year before a coming night (320 to 400 days), and isn't
listed again within 400 days. A one-off event gets that warning too, and a missing past year gets none.

With a rooms list, it warns if a coming night holds more rooms than are for sale, and if a listed hotel has
no reservations, since its name may be misspelled.

The warnings go to standard error, and are on the chart too.

## What's proved and what's tested

Proved, of the rows once they have been read:
- Each reservation gets all of its own rows, and none of another's or of another hotel's. On any day it
  holds what its latest row by then says. Of two changes on one day, that's the one further down the file.
- A reservation is refused unless it's booked once, before all its other rows by date, and canceled at most
  once, after them. The only other history that's refused is one that's canceled in part.
- A cancellation never frees a night outside its row's dates, or more rooms than its row names, with or
  without a minus sign. An empty cell sets no limit, and nor do rooms of 0.
- Every listed holiday is on its date, no other is, and a long holiday's nights are numbered from its first.
- A rooms list is refused exactly when a size is out of range, or a hotel has two rows for one date. Otherwise
  a hotel's size on any night is that of its own latest row by then, and is unknown before its first.

Proved, of one hotel's reservations and sizes, and the holidays:
- Every point of every curve is exactly the rooms held on that day. A later change or cancellation
  doesn't alter it.
- A night's matches are exactly those described above, each once, from the hotel's records. The records run
  from the first night that ended with a room held, or from `--history-from` if that's later, up to the
  as-of day.
- A closed night is never a match, and never gets a forecast.
- A night has no forecast exactly when it has too few matches. Otherwise likely, range, usual and outlook
  are as described above, from that night's own rooms, days left, size and matches. No likely count,
  range or usual is above the size, and no likely count or range is below 0.
- With `--last-year`, a night is set beside last year's exactly when there's one to compare with, as described
  above. Last year's curve and the three figures count exactly the rooms held on those days.
- `--last-year` changes no count, match, forecast or outlook.
- Holding fewer rooms never gives a night a higher forecast or a better outlook, or takes its forecast away,
  as long as the sizes and the past nights' curves stay the same.
- Adding a reservation that's only ever for day use changes no count, match or forecast, as seen from the
  same as-of day.
- No count or size on the chart is larger than its panel's scale.

Those proofs are about the three files as they're given. They can't tell that a row is missing or misdated,
and the warnings catch only some of that. A holiday that isn't listed counts as an ordinary night, and a night
with missing rows counts as one that sold less, in the matches and in last year's figures.

Only tested:
- Reading CSV, dates and options, and accepting every valid row.
- Which spellings count as one name. The proofs take that as given.
- The steps that join the proved parts: collecting the reservations into hotels, giving each hotel its own
  sizes, `--hotel`, and the default as-of day.
- Refusing a partial cancellation of a day-use stay, which has no nights for the proof to speak of.
- Occupancy, the table, the warnings, the exit codes, and the rest of the chart: its layout, and which
  count goes where.
- That `--last-year` changes no warning.
- That the chart has just the warnings that are printed, and that they fit, going by their letters' usual widths.
- That a name doesn't cover or reorder the words beside it. test/labels.sh measures that in Chromium, where it's
  installed. Accents that are piled high on one letter can still reach the lines above and below.
- That comparing the nights doesn't take far longer than reading the rows.

To cover those, tests run the whole command on invented chains. They compare the table, the warnings about
hotels, holidays and the rooms list, and the chart as read by its own axes, with a slow version that
shares no code with the program (src/by_hand.tests).

Checked at run time: that sums don't overflow and indexes are in range. The proofs are about runs that
finish, and don't rule out a stop at one of those checks.

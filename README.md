# pace

`pace` gives a hotel chain's booking office early warning of nights that will sell poorly. It reads the
reservations, and rebuilds how many rooms were held on each day before each night, which is that night's
*curve*. It then compares every coming night with its *matches*, which are the hotel's past nights on the same
holiday, or on the same weekday at the same time of year. It prints a table of how each night is likely to end,
and can save a chart.

## Run it

These commands build the program, invent four years of reservations for two hotels, and compare their next
28 nights. Run them in this folder.

    stet build -o tmp/pace
    stet build demo/invent.stet --dev -o tmp/invent
    tmp/invent > tmp/reservations.csv
    tmp/pace tmp/reservations.csv demo/holidays.csv -o tmp/pace.svg

Here are a few lines of the table that it prints:

    As of Sun 2026-03-22
    hotel          night           held  likely    range  usual  matches  outlook      holiday
    Central Hotel  Sat 2026-03-28   152     168  159-183    114       24  strong
    Central Hotel  Mon 2026-03-30    91     132  121-143    197       26  WEAK
    Central Hotel  Fri 2026-04-03    71     103   94-112    102        4  normal       Easter
    Central Hotel  Wed 2026-04-15    35       -        -      -        1  no forecast  Boat Show

Monday 30 March is a weak night. With eight days to go, it holds 91 rooms. Its 26 matches typically gained 41
more in their last eight days, so it's likely to end with 132. It would end with 121 if it did as badly as the
worst of them, and with 143 if it did as well as the best. Such a Monday usually ends with 197, and 132 is more
than 15% below that, so it's marked WEAK. The Friday holds even fewer rooms, but that's normal for Easter.
The Boat Show has been held only once before, which is too little for a forecast.

Open tmp/pace.svg in a browser to see a calendar with a panel for each night. The night's curve is drawn over a
gray *band*, which runs from the fewest to the most rooms that its matches held with as many days left. A dashed
line leads on to the likely final count. Weak nights are red, and pointing at a night lists its matches.

This adds the hotels' sizes, and sets each night beside last year's:

    tmp/pace tmp/reservations.csv demo/holidays.csv --rooms demo/rooms.csv --last-year -o tmp/pace.svg

Sell-outs now have a green panel, and closed nights a gray one. In this rooms list, Central Hotel is cut to 140
rooms for a week. Harbor Inn closes for two nights that already have guests, so it gets a warning.

This takes a closer look at one hotel, as it stood on an earlier day:

    tmp/pace tmp/reservations.csv demo/holidays.csv --hotel "Harbor Inn" --as-of 2025-04-16 --nights 4 -o tmp/easter.svg

`--help` lists the options. The program exits with 1 for a bad row, 2 for a bad option or a file that can't be
read, and 3 if the table or the chart was lost.

## What it reads

The reservations have a row for each booking, change and cancellation. A change gives the whole new stay,
and a cancellation ends all of it. A cancellation that names only some of the rooms or nights is a bad
row, so use a change for that. A minus sign in a cancellation's rooms is ignored. A stay that departs on its
day of arrival is for day use, and holds no room on any night. If a reservation changes twice in a day, list the
later change last.

    hotel,reservation,event,date,arrival,departure,rooms
    Harbor Inn,R1,booked,2026-01-05,2026-04-03,2026-04-05,2
    Harbor Inn,R1,changed,2026-02-11,2026-04-03,2026-04-06,1
    Harbor Inn,R1,canceled,2026-03-20,,,

The holidays have a row for each night. List the past years too, under the same name, since a night
that isn't listed is ordinary. Fixed holidays and fairs can go in the same list. A long holiday is matched night
by night, so list the same span in each year.

    date,holiday
    2025-04-18,Easter
    2025-04-19,Easter
    2026-04-03,Easter
    2026-04-04,Easter

The rooms list (`--rooms`) is optional. A row gives a hotel's size from that night until its next row by
date, and 0 means closed. Before a hotel's first row, its size is unknown.

    hotel,from,rooms
    Harbor Inn,2022-01-01,120
    Harbor Inn,2025-03-10,0
    Harbor Inn,2025-05-12,120

Hotels' and holidays' names are compared and sorted without regard to case, in all three files and in
`--hotel`. `I`, `İ` and `ı` count as `i`, any run of spaces as one, no-break ones included, and `’` as `'`.
Reservation ids are exact, and each hotel has its own.

## What the columns mean

Everything is seen from the end of the *as-of day*, which is the date of the latest row unless you give `--as-of`.
A hotel's *records* run up to that day from its first night that ended with a room held, or from `--history-from`
if that's later.

- **held** is the number of rooms held at the end of the as-of day.
- **matches** counts the nights in the hotel's records that are on the same holiday. For an ordinary night, they
  are the ordinary nights on its weekday within 21 days of its date, in any year (`--season`). A past night is left
  out if its size was less than three quarters of the coming night's, as a closed one's always is. A past night of
  unknown size is never left out.
- **likely** is what's held, plus the median of what the matches went on to gain or lose from the same
  number of days out. **range** uses the worst and the best of them. With fewer than 3 matches there's
  no forecast (`--min-matches`).
- **usual** is the matches' median final count.
- **outlook** is sell-out if likely equals the size. Otherwise it's WEAK or strong if likely is more than 15% below
  or above usual (`--margin`). A closed night reads closed, and has no matches and no forecast.
- **size** and **occupancy** come with `--rooms`. They are the night's size, which is a line on the chart, and
  likely as a percentage of it. Likely, range and usual are capped at the size. Held, the curves and the band aren't.
- **ly-held**, **ahead** and **ly-final** come with `--last-year`. They are what last year's night held with the
  same number of days left, held minus that, and last year's night's final count. They're never capped, and
  don't need a forecast.

Last year's night is at the same hotel, 364 days earlier, so that the weekday is the same. A holiday is
compared with the same night of last year's holiday instead, wherever it fell within half a year of that.
The chart has last year's whole curve as a thin magenta line, and pointing at the night gives its date.

Last year's three columns read `-`, and there's no line, if there's no night to compare with:
- Either night is closed.
- Last year's is before the hotel's records or `--history-from`, or isn't over yet.
- The night is a holiday, and the same night of it isn't listed for last year.
- The night is ordinary, and last year's was a holiday or is out of its season. The two dates are a day or
  two apart, so only a `--season` of 0 or 1 can put it out of season.

## The warnings

Warnings go to standard error, and are on the chart too. The program gives one in each of these cases:
- A hotel's rows stop early, or its matches come from a long stretch with no new stays. Rows may be missing, so
  check them before you trust that hotel's forecasts.
- A match is fewer than 90 days after the hotel's earliest row, since an export of recent bookings lacks the older
  ones for its first nights. Add the older rows, or give `--history-from` the warning's second date.
- A holiday was listed about a year before a coming night (320 to 400 days), and isn't listed again within 400 days.
- The latest row is dated in the future, which may be a slip.
- A coming night holds more rooms than the rooms list has for sale.
- A hotel in the rooms list has no reservations, so its name may be misspelled.

## Limits

The program goes by the three files as they're given. Neither it nor its proofs can tell that a row is missing or
misdated, and the warnings catch only some of that:
- A night with missing rows counts as one that sold less, in the matches and in last year's figures. That can hide
  a weak night or invent one.
- A new hotel can get the warning about its earliest row though nothing is missing, and one stray old row
  silences that warning.
- A holiday that isn't listed counts as an ordinary night. A one-off event gets the warning about a holiday that
  isn't listed again, and a missing past year gets none.

These get no warning at all:
- In an export that's sorted newest first, the earlier of a day's two changes wins. The counts are then wrong, and
  a later cancellation is compared with the wrong stay.
- A mistyped year in a stay counts as written.
- Other columns, such as `to` or `end`, are ignored, and a stray quote in one can swallow rows.
- The latest row's day counts as over, so a morning's export needs `--as-of` the day before.
- If a long holiday starts a night earlier in one year, each of its nights is paired with the wrong one, such as a
  Thursday with Good Fridays. That can give a false WEAK or hide a real one. A night that only some years have gets
  fewer matches.

There are four other limits:
- A hotel that grows by more than a third loses its earlier matches, unless its earlier size is left out of the
  rooms list. Leave it out only if those nights weren't closed, since a night of unknown size can be a match.
- Any other difference in spelling than those above, such as an accent or an invisible mark, makes another name.
- On the chart, accents that are piled high on one letter can reach the lines above and below.
- A warning that's lost doesn't change the exit code.

## What's proved and what's tested

These rules are proved for all inputs, once the rows have been read:
- Each reservation gets all of its own rows, and none of another's or of another hotel's. On any day it
  holds what its latest row by then says. Of two changes on one day, that's the one further down the file.
- A reservation is refused unless it's booked once, before all its other rows by date, and canceled at most
  once, after them. The only other history that's refused is one that's canceled in part.
- A cancellation never frees a night outside its row's dates, or more rooms than its row names, with or
  without a minus sign. An empty cell sets no limit, and nor do rooms of 0.
- Every listed holiday is on its date, no other is, and a long holiday's nights are numbered from its first.
- A rooms list is refused exactly when a size is out of range, or a hotel has two rows for one date. Otherwise
  a hotel's size on any night is that of its own latest row by then, and is unknown before its first.

These are proved for any one hotel's reservations and sizes, and any holidays:
- Every point of every curve is exactly the rooms held on that day. A later change or cancellation
  doesn't alter it.
- A night's matches are exactly those described above, each once, from the hotel's records.
- A closed night is never a match, and never gets a forecast.
- A night has no forecast exactly when it has too few matches. Otherwise likely, range, usual and outlook
  are as described above, from that night's own rooms, days left, size and matches. No likely count,
  range or usual is above the size, and no likely count or range is below 0.
- With `--last-year`, a night is set beside last year's exactly when there's one to compare with, as described
  above. Last year's curve and the three figures count exactly the rooms held on those days.
- `--last-year` changes no count, match, forecast or outlook.
- Holding fewer rooms never gives a night a higher forecast or a better outlook, or takes its forecast away,
  as long as the sizes and the past nights' curves stay the same.
- Adding a reservation that's only ever for day use changes no count, match or forecast, as seen from the
  same as-of day.
- No count or size on the chart is larger than its panel's scale.

These things are only tested:
- Reading CSV, dates and options, and accepting every valid row.
- Which spellings count as one name. The proofs take that as given.
- The steps that join the proved parts: collecting the reservations into hotels, giving each hotel its own
  sizes, `--hotel`, and the default as-of day.
- Refusing a partial cancellation of a day-use stay, which has no nights for the proof to speak of.
- Occupancy, the table, the warnings, the exit codes, and the rest of the chart: its layout, and which
  count goes where.
- That `--last-year` changes no warning.
- That the chart has just the warnings that are printed, and that they fit, going by their letters' usual widths.
- That a name doesn't cover or reorder the words beside it. test/labels.sh measures that in Chromium, where it's
  installed.
- That comparing the nights doesn't take far longer than reading the rows.

To cover those, tests run the whole command on invented chains. They compare the table, the warnings about
hotels, holidays and the rooms list, and the chart as read by its own axes, with a slow version that
shares no code with the program.

Sums that overflow and indexes that are out of range are checked for at run time. The proofs are about runs that
finish, and don't rule out a stop at one of those checks.

## Finding your way in the code

src/main.stet reads the files, pace.stet compares the nights, warnings.stet lists the warnings, summary.stet makes
the table, and chart.stet the chart. A module's tests are beside it. Those that run the whole command are in
src/main.tests and, by subject, in src/end_to_end/. The slow version is src/by_hand.tests. NOTES.md has the rules
that must always hold, and the finer ones that this page leaves out.

To check a change, run `stet prove --thorough` and then `stet test --thorough --scripts`.

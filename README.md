# pace

Warns a hotel chain of nights that will sell poorly. It rebuilds how many rooms were held on each day
before each night, and compares every coming night with past nights like it. It prints a table, and
saves an SVG calendar that shows each night's curve over its matches' band, with its likely final count.

## Try it

    stet build -o tmp/pace
    stet build demo/invent.stet --dev -o tmp/invent
    tmp/invent > tmp/reservations.csv
    tmp/pace tmp/reservations.csv demo/holidays.csv -o tmp/pace.svg

Open tmp/pace.svg in a browser. Weak nights are red, and pointing at a night lists its matches. This
takes a closer look at one hotel, as it stood on an earlier day:

    tmp/pace tmp/reservations.csv demo/holidays.csv --hotel "Harbor Inn" --as-of 2025-04-16 --nights 4 -o tmp/easter.svg

`--help` lists the options. It exits with 1 for a bad row, 2 for a bad option or a file that can't be
read, and 3 if output was lost.

## What it reads

The reservations have a row for each booking, change and cancellation. A change gives the whole new stay.

    hotel,reservation,event,date,arrival,departure,rooms
    Harbor Inn,R1,booked,2026-01-05,2026-04-03,2026-04-05,2
    Harbor Inn,R1,changed,2026-02-11,2026-04-03,2026-04-06,1
    Harbor Inn,R1,canceled,2026-03-20,,,

The holidays have a row for each night. List the past years too, under the same name, since a night
that isn't listed is ordinary. Fixed holidays, fairs and closures can go in the same list.

    date,holiday
    2025-04-18,Easter
    2025-04-19,Easter
    2026-04-03,Easter
    2026-04-04,Easter

## What it shows

- **held**: the rooms held at the end of the latest row's day, or of `--as-of`.
- **matches**: the hotel's past nights on the same holiday. For an ordinary night, they are the
  ordinary nights on its weekday within 21 days of its date, in any year (`--season`).
- **likely**: what's held, plus the median of what the matches went on to gain or lose from the same
  number of days out. **range** uses the worst and the best of them. With fewer than 3 matches there's
  no forecast (`--min-matches`). It doesn't know a hotel's size, so a count above that means a sell-out.
- **usual**: the matches' median final count.
- **outlook**: WEAK or strong if likely is more than 15% below or above usual (`--margin`).

## What's proved and what's tested

Proved, of the reservations and holidays once they have been read:
- Every point of every curve is exactly the rooms held on that day. A later change or cancellation
  doesn't alter it.
- A holiday night's matches are all the same night of the same holiday. An ordinary night's are all
  ordinary nights on its weekday. Every match is a night that's over.
- A night has no forecast exactly when too few matches were found.
- The forecasting rule never gives a count that's negative or outside its range. Given the same
  matches and fewer rooms held, it never gives a higher count or a better outlook.

Only tested: reading the files and keeping hotels apart, measuring the season, where a hotel's records
begin, that no match is missed, the figures that go into a forecast and its exact answer, the table and
the chart. Sums are checked for overflow at run time.

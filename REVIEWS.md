# Reviews

The bugs below have since been fixed, and the owner has settled the questions. README.md and NOTES.md say what
holds today.

## 2027-01-08, after `--last-year` (8495027)

Two small bugs were found, and no wrong sum, lost data or panic. "The demo" is README.md's example.

### What was tried
- 400 random chains against a separate model of README.md and NOTES.md, with holidays, sizes, closures, leap
  days and `--last-year`. All 7,846 lines of the tables agreed, and every chart was well-formed XML.
- Odd names, numbers and dates, a byte-order mark, CRLF, repeated rows, a file cut short, pipes, `--out`
  through a link to an input, and a full disk.
- The demo's chart in Chromium with 1 to 28 nights, measuring every label for overlaps.
- Size. 5.9 million rows took 11 s and 2.3 GB, and the demo with the most nights, days and season took 9 s.
  A stray stay booked and held in the year 0025 made a 365-night chart take 79 s and 4.4 GB, with a warning.

### Bugs
1. **A Turkish name in capitals counts as another holiday or hotel, with no warning.**
   - Input: in the demo's holidays, rename Easter to `KURBAN BAYRAMI` in 2022 to 2024, and to
     `Kurban Bayramı` in 2025 and 2026. Run with `--hotel "Harbor Inn"`.
   - Right answer: 2026-04-03 has 4 matches and likely 94, as it does with `EASTER` and `Easter`. NOTES.md
     says that hotels and holidays are named without regard to case.
   - What it did: 1 match and no forecast, on all three nights. Likewise, bookings for one night of 12 rooms
     at `İzmir Işık` and 1 at `İZMİR IŞIK` give two hotels, and not one that holds 13.
2. **A holiday's name in capitals is drawn over the count of matches.**
   - Input: in the demo's holidays, rename Easter to `COMMONWEALTH GAMES`, and save the chart.
   - Right answer: the name is cut short enough to clear the count. NOTES.md says that a name that's too long
     for its panel is cut short, and the last two tickets say that nothing may overlap.
   - What it did: on 4 and 5 April, the name's "…" runs through the 4 of "4 matches", by 7 pixels in Chromium
     with Liberation Sans. `HOMECOMING WEEKEND` overlaps too. It happens without `--rooms` and `--last-year`.

### For the owner to decide
Each of these follows the rules as they're written, yet can mislead the office. Only the last gets a warning.
1. **Should it warn when an export's first nights are incomplete?** Keep only the demo's reservations that were
   booked from 2025-03-20, as an export of the last year's bookings would. Harbor Inn's six WEAK nights all
   vanish. 2026-03-30 reads strong and +37 ahead, where the whole file gives WEAK and -8. `--history-from`
   stops that, but nothing says that it's needed.
2. **Should it warn when last year's night is in a hole in the records?** Drop the demo's reservations that were
   booked to arrive in March or April 2025. Harbor Inn's 2026-03-28 reads +82 ahead, and not -11, since a hole
   of 90 nights or fewer gets no warning. Nor does one of six months, if the rooms list says that the hotel has
   since grown from 80 rooms to 120, because then no match is in it.
3. **Should it warn of a holiday list that ran out over 400 days ago?** Drop the demo's holidays of 2025 and 2026.
   Central Hotel gets three false WEAKs at Easter. If only Easter 2025 is dropped, the ordinary 2026-04-19 is
   set beside that Easter Sunday, and reads +57 ahead.
4. **Should a cancellation with negative rooms be refused?** Book 12 rooms, and cancel with rooms of `-2`. All
   12 go. The ticket on part cancellations counts only rooms of 1 or more as partial, but an export that writes
   cancellations as negatives would break rule 7 of NOTES.md.
5. **Should it warn when a holiday's span changes?** Add 2026-04-02 to the demo's Easter. That Thursday is set
   beside Good Fridays, so at Central Hotel it reads strong and +81 ahead, and not normal and +21.
6. **Should it warn of an export that's sorted newest first?** A stay that's changed to 9 rooms and then to 2
   on one day holds 9.
7. **Should an overbooked night ever read WEAK?** A 10-room hotel holds 11, and its three matches each fell from
   15 to 10 on the last day. The night reads WEAK, with likely 6, while a warning says that it's overbooked.

## 2027-01-08, a second look at the same code (619776c)

One more small bug was found, and no wrong sum or panic. The code hasn't changed, so the two bugs above are still open.

### What was tried
- The charts' lines, read back by their axes and compared with a separate count of the demo's rows. All 727,359
  points of the curves, last year's lines, medians and bands' edges agreed, with 1 to 400 nights and `--days` 1 to 731.
- Labels in Chromium with up to 400 nights, a hotel name of over 100 capitals, and names that are written right to left.
- Names that look alike, quotes and line breaks in other columns, mistyped stays, exports taken in the morning, long
  and twice-yearly holidays, and the years 0000 and 9999.
- Swapped inputs, `--out` as a folder or a hard link to an input, and six runs that save one chart at once.
- Other kinds of size. With `--nights 365`, 500 year-long blocks that change daily took 15 s, and 50,000 nine-month
  stays took 16 s. 3,000 small hotels took 72 s and 16 GB, or 13 s and 1.5 GB for a chart of 28 nights.

### Bugs
1. **A Hebrew or Arabic hotel name garbles its heading on the chart.**
   - Input: in the demo's reservations, rename Harbor Inn to `מלון הנמל`, and save the chart.
   - Right answer: the name, and then "28 nights · 6 weak · 1 with no forecast", as with any other name. The last
     two tickets say that nothing may overlap.
   - What it did: in Chromium, the 28 is on the far side of the name and runs into its last letter, and the counts
     begin with a bare "nights". `فندق المركز` does the same. It happens with and without `--rooms` and `--last-year`.

### For the owner to decide
Each of these follows the rules as they're written, and none gets a warning. The worst are first.
1. **Should it warn of a stay whose year is mistyped?** Add `Harbor Inn,G1,booked,2026-03-01,2026-03-24,2027-03-26,20`
   to the demo, where 2026-03-26 was meant. Five of the hotel's six WEAK nights vanish, and 21 nights read strong.
   The opposite slip, a stay that ended a year before it was booked, is accepted and counts for nothing.
2. **Should it warn when a hotel's recent rows are missing?** Drop Harbor Inn's rows after 2026-03-12, and add one
   booking that's dated 2026-03-22. It has 20 WEAK nights instead of 6, and that one row silences the warning.
3. **Should the holiday warning cover a long or twice-yearly holiday?** It goes only by the name's last listed night.
   Drop Easter 2026 from the demo's list, and add 2025-10-15 under the same name, as for a spring and autumn fair.
   Central Hotel gets three false WEAKs. A holiday of July and August that's listed up to 2024 gets no warning as of
   2025-06-15 either, though 13 of the coming nights are in July.
4. **Should names that look the same be the same?** Book 35 rooms for 2026-04-10 at `Harbor Inn`, spelled with a
   no-break space. The table has two Harbor Inns, and `--hotel` shows only the first, where the night holds 20 and is
   WEAK, and not 55 and normal. A doubled space or an invisible mark splits a hotel too. A holiday that's `St Mark's`
   until 2024 and then `St Mark’s` loses three of its four matches, and so its forecast.
5. **Should it warn when a cell swallows a row?** Add a `note` column, and give two bookings in a row a ditto mark (`"`).
   That's valid CSV for one note of two lines, so the second booking is lost. With 25 rooms in it, Harbor Inn's
   2026-04-10 holds 30 and is WEAK, and not 55 and normal.
6. **Should it refuse a column that seems to limit a row?** Other columns are ignored. So under `hotel,from,to,rooms`,
   `Harbor Inn,2025-03-10,2025-03-12,85` still caps 2026, where 11 April reads normal and not WEAK. In the holidays,
   an `end` column adds no nights, and a `hotel` column doesn't keep one town's fair from the other hotels.
7. **Should a morning's export be seen from the day before?** Its last day counts as over, so that night isn't shown
   and is used as a match, and the others lose most of a day's sales. Cut the demo after each hotel's first row of
   2025-11-11. Harbor Inn's WEAK for that night is gone, though `--as-of 2025-11-10` shows it.
8. **Should lost warnings give exit code 3?** With standard error on a full disk, the demo's warning is lost and it
   exits with 0. README.md gives 3 "if output was lost", which holds for the table and the chart.

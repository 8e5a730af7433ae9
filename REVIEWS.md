# Reviews

## 2027-01-08, after `--last-year` (8495027)

Two small bugs were found, and no wrong sum, lost data or panic. "The demo" is README.md's example.

### What was tried
- 400 random chains against a separate model of README.md and NOTES.md, with holidays, sizes, closures, leap
  days and `--last-year`. All 7,846 lines of the tables agreed, and every chart was well-formed XML.
- Odd names, numbers and dates, a byte-order mark, CRLF, repeated rows, a file cut short, pipes, `--out`
  through a link to an input, and a full disk.
- The demo's chart in Chromium with 1 to 28 nights, measuring every label for overlaps.
- Size. 5.9 million rows took 11 s and 2.3 GB, and the demo with the most nights, days and season took 9 s.
  A stray stay booked and held in the year 0025 made a 365-night chart take 79 s and 4.4 GB, with a warning.

### Bugs
1. **A Turkish name in capitals counts as another holiday or hotel, with no warning.**
   - Input: in the demo's holidays, rename Easter to `KURBAN BAYRAMI` in 2022 to 2024, and to
     `Kurban Bayramı` in 2025 and 2026. Run with `--hotel "Harbor Inn"`.
   - Right answer: 2026-04-03 has 4 matches and likely 94, as it does with `EASTER` and `Easter`. NOTES.md
     says that hotels and holidays are named without regard to case.
   - What it did: 1 match and no forecast, on all three nights. Likewise, bookings for one night of 12 rooms
     at `İzmir Işık` and 1 at `İZMİR IŞIK` give two hotels, and not one that holds 13.
2. **A holiday's name in capitals is drawn over the count of matches.**
   - Input: in the demo's holidays, rename Easter to `COMMONWEALTH GAMES`, and save the chart.
   - Right answer: the name is cut short enough to clear the count. NOTES.md says that a name that's too long
     for its panel is cut short, and the last two tickets say that nothing may overlap.
   - What it did: on 4 and 5 April, the name's "…" runs through the 4 of "4 matches", by 7 pixels in Chromium
     with Liberation Sans. `HOMECOMING WEEKEND` overlaps too. It happens without `--rooms` and `--last-year`.

### For the owner to decide
Each of these follows the rules as they're written, yet can mislead the office. Only the last gets a warning.
1. **Should it warn when an export's first nights are incomplete?** Keep only the demo's reservations that were
   booked from 2025-03-20, as an export of the last year's bookings would. Harbor Inn's six WEAK nights all
   vanish. 2026-03-30 reads strong and +37 ahead, where the whole file gives WEAK and -8. `--history-from`
   stops that, but nothing says that it's needed.
2. **Should it warn when last year's night is in a hole in the records?** Drop the demo's reservations that were
   booked to arrive in March or April 2025. Harbor Inn's 2026-03-28 reads +82 ahead, and not -11, since a hole
   of 90 nights or fewer gets no warning. Nor does one of six months, if the rooms list says that the hotel has
   since grown from 80 rooms to 120, because then no match is in it.
3. **Should it warn of a holiday list that ran out over 400 days ago?** Drop the demo's holidays of 2025 and 2026.
   Central Hotel gets three false WEAKs at Easter. If only Easter 2025 is dropped, the ordinary 2026-04-19 is
   set beside that Easter Sunday, and reads +57 ahead.
4. **Should a cancellation with negative rooms be refused?** Book 12 rooms, and cancel with rooms of `-2`. All
   12 go. The ticket on part cancellations counts only rooms of 1 or more as partial, but an export that writes
   cancellations as negatives would break rule 7 of NOTES.md.
5. **Should it warn when a holiday's span changes?** Add 2026-04-02 to the demo's Easter. That Thursday is set
   beside Good Fridays, so at Central Hotel it reads strong and +81 ahead, and not normal and +21.
6. **Should it warn of an export that's sorted newest first?** A stay that's changed to 9 rooms and then to 2
   on one day holds 9.
7. **Should an overbooked night ever read WEAK?** A 10-room hotel holds 11, and its three matches each fell from
   15 to 10 on the last day. The night reads WEAK, with likely 6, while a warning says that it's overbooked.

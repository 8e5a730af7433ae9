# Notes

## Open questions
- How few matches are too few? Fewer than three, since a holiday gives only one a year.
- What is a season? The 21 days on either side of the night's date, in any year.
- Does a no-show count? A night's final count is what was held at the end of its own day, so a
  reservation that is canceled the next morning still counts.

## Rules that must always hold
1. A curve counts exactly the rooms held on that day, including those changed or canceled later.
2. A holiday night is compared with the same holiday, whatever date it fell on, and with nothing else.
3. An ordinary night is compared only with ordinary nights of its weekday and season.
4. A night is compared only with nights that are over, at the same hotel, and that the records cover.
5. A night with too few matches gets no forecast, and every other night gets one.
6. A night that has sold less never looks safer than it would have if it had sold more.

#!/bin/sh
# Runs the built program, $PROGRAM, on a chain's worth of rows: 10 hotels with 100 reservations a
# night for three years, a fifth of which are canceled. It starts in an empty folder.
set -eu

awk 'BEGIN {
  split("31 28 31 30 31 30 31 31 30 31 30 31", month_length)
  for (year = 2021; year <= 2023; year++)
    for (month = 1; month <= 12; month++)
      for (day = 1; day <= month_length[month]; day++)
        date[days++] = sprintf("%d-%02d-%02d", year, month, day)

  print "hotel,reservation,event,date,arrival,departure,rooms"
  for (hotel = 0; hotel < 10; hotel++)
    for (night = 100; night < days - 1; night++)
      for (lead = 0; lead < 100; lead++) {
        printf "H%d,%d,booked,%s,%s,%s,1\n", hotel, ++id, date[night - lead], date[night], date[night + 1]
        if (lead % 5 == 0) printf "H%d,%d,canceled,%s,,,\n", hotel, id, date[night]
      }
}' > reservations.csv
printf 'date,holiday\n2021-11-04,Diwali\n2022-10-24,Diwali\n2023-11-12,Diwali\n' > holidays.csv

"$PROGRAM" reservations.csv holidays.csv --as-of 2023-11-01 -o chart.svg > table

# Ten days out, 90 rooms are held, 18 of which will be canceled. Every night ends with 80.
grep -Eq '^H9 +Sat 2023-11-11 +90 +80 +80-80 +80 ' table
test "$(grep -Ec ' 80 +80-80 +80 +[0-9]+ +normal' table)" = 270
test "$(grep -Ec ' 2 +no forecast +Diwali' table)" = 10
test "$(grep -c 'class="night ' chart.svg)" = 280
test "$(grep -c 'class="likely"' chart.svg)" = 270

# With a rooms list that has a row for every night, latest first, the closed Sundays of H0 get no
# forecast. The other hotels have 75 rooms, so they sell out and are overbooked.
awk -F, '$3 == "booked" && $4 == $5 { print $1 "," $5 "," ($1 == "H0" ? ++night % 7 == 1 ? 0 : 160 : 75) }' \
  reservations.csv | sort -r | (echo hotel,from,rooms; cat) > rooms.csv
"$PROGRAM" reservations.csv holidays.csv --rooms rooms.csv --as-of 2023-11-01 -o chart.svg > table 2> errors

grep -Eq '^H0 +Sat 2023-11-11 +90 +80 +80-80 +80 +160 +50% ' table
test "$(grep -Ec '^H0 +Sun .* 0 +- +0 +closed' table)" = 4
test "$(grep -Ec ' 75 +75-75 +75 +75 +100% +[0-9]+ +sell-out' table)" = 243
test "$(grep -c 'more rooms are held than are for sale' errors)" = 10
test "$(grep -c '<line class="size"' chart.svg)" = 276

# Last year sold just the same. Diwali is set beside last year's, which leaves Mon 23 Oct with none.
"$PROGRAM" reservations.csv holidays.csv --last-year --as-of 2023-10-20 -o chart.svg > table

grep -Eq '^H9 +Mon 2023-10-30 +90 +90 +0 +80 +80 ' table
grep -Eq '^H9 +Sun 2023-11-12 +77 +77 +0 +80 .* Diwali' table
test "$(grep -Ec 'Mon 2023-10-23 +97 +- +- +- +80 ' table)" = 10
test "$(grep -c '<polyline class="last_year"' chart.svg)" = 270
test "$(grep -c '^Last year: Mon 24 Oct 2022' chart.svg)" = 10

# A table that can't be written is reported by the exit code.
if [ -w /dev/full ]; then
  head -n 100 reservations.csv > few.csv
  code=0
  "$PROGRAM" few.csv holidays.csv > /dev/full 2> errors || code=$?
  test "$code" = 3
  grep -q '^pace: the table is incomplete' errors
fi

#!/bin/sh
# Checks that comparing a hotel's nights doesn't take far longer than reading its rows. The hotel
# has sold 150 rooms a night for twelve years.
set -eu

awk 'BEGIN {
  split("31 28 31 30 31 30 31 31 30 31 30 31", month_length)
  for (year = 2012; year <= 2023; year++)
    for (month = 1; month <= 12; month++)
      for (day = 1; day <= month_length[month] + (month == 2 && year % 4 == 0); day++)
        date[days++] = sprintf("%d-%02d-%02d", year, month, day)

  print "hotel,reservation,event,date,arrival,departure,rooms"
  for (night = 150; night < days - 1; night++)
    for (lead = 0; lead < 150; lead++)
      printf "Grand,%d,booked,%s,%s,%s,1\n", ++id, date[night - lead], date[night], date[night + 1]
}' > reservations.csv
echo date,holiday > holidays.csv

# The limit is set by a run that has no matches, so that it suits a slow machine too.
start=$(date +%s)
"$PROGRAM" reservations.csv holidays.csv --nights 1 --history-from 2024-01-01 > table
limit=$((5 * ($(date +%s) - start + 1)))

# Takes a line that the table must have, the reservations and any options.
check() {
  line=$1 file=$2
  shift 2
  timeout "$limit" "$PROGRAM" "$file" holidays.csv "$@" > table || {
    echo "$file $*: failed, or took over $limit seconds" >&2
    exit 1
  }

  grep -Eq "^Grand +$line" table
}

# These are the ways to need many curves: more coming nights, more matches and a longer record.
check 'Thu 2023-06-01 +0 +150 +150-150 +150 ' reservations.csv --as-of 2022-12-01 --nights 365
check 'Fri 2022-12-02 +149 +150 +150-150 +150 ' reservations.csv --as-of 2022-12-01 --season 182

(cat reservations.csv; echo Grand,x,booked,1900-01-01,1900-01-01,1900-01-02,1) > early.csv
check 'Fri 2022-12-02 +149 ' early.csv --as-of 2022-12-01

(cat reservations.csv; echo Grand,x,booked,2203-01-01,2023-02-01,2023-02-02,1) > late.csv
check 'Sun 2203-01-02 +0 ' late.csv

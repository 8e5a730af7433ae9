#!/bin/sh
# Opens charts in Chromium, and checks that no name covers or reorders the words beside it.
set -eu

browse() {
  timeout 60 chromium --headless --no-sandbox --user-data-dir="$PWD/profile" --dump-dom "$1" 2> /dev/null
}

echo '<script>document.write(6 * 7)</script>' > probe.html
if ! browse probe.html | grep -q 42; then
  echo "Chromium can't run here" > "$SKIP_FILE"
  exit 0
fi

echo '<meta charset="utf-8">' > page.html

# Takes a name, which a hotel and a holiday both get, and any options. Its rows stop early, so the
# name is in a warning too.
add_chart() {
  name=$1
  shift
  printf '%s\n' hotel,reservation,event,date,arrival,departure,rooms \
    "$name,R1,booked,2026-04-01,2026-04-03,2026-04-06,9" > reservations.csv
  printf '%s\n' date,holiday "2026-04-03,$name" "2026-04-04,$name" \
    "2026-04-06,$name" '2026-04-06,1 May' > holidays.csv
  "$PROGRAM" reservations.csv holidays.csv --as-of 2026-04-02 --nights 14 -o chart.svg "$@" > table 2>&1
  cat chart.svg >> page.html
}

# These are the marks that override the direction of text, begin an isolate and end one.
override=$(printf '\342\200\256') begin=$(printf '\342\201\247') end=$(printf '\342\201\251')

for name in 'COMMONWEALTH GAMES' 'מלון הנמל' 'فندق المركز' 'Spa מלון 7' 'فندق ٧' \
  "${override}Inn" "${begin}מלון" "מלון${end}${override}"; do
  add_chart "$name"
  add_chart "$name" --last-year
done

for letter in W m @ Щ Œ Ǆ ‱ ش 春 🎄 ﷽; do
  add_chart "$(printf '%040d' 0 | sed "s/0/$letter/g")"
done

cat >> page.html <<'END'
<script>
const faults = [];

// Whether the text's last letters run from left to right, to the right of all the others.
function endsInOrder(text, count) {
  const boxes = Array.from({ length: text.getNumberOfChars() }, (_, at) => text.getExtentOfChar(at));
  return boxes.slice(-count).every((box, at) =>
    boxes.slice(0, at - count).every(before => before.x + before.width <= box.x + 1));
}

const headings = document.querySelectorAll(".hotel");
for (const heading of headings) {
  if (!endsInOrder(heading, heading.querySelector(".lead").textContent.length)) faults.push(heading);
}

for (const caption of document.querySelectorAll(".holiday:not(:empty)")) {
  const name = caption.getBBox(), count = caption.nextElementSibling.getBBox();
  if (name.x + name.width + 2 > count.x) faults.push(caption);
}

for (const text of document.querySelectorAll(".holiday, .warning text")) {
  const words = text.textContent.trim().match(/(, night 2| \+ 1 May|: the latest row .*)$/);
  if (words && !endsInOrder(text, words[0].length)) faults.push(text);
}

document.body.textContent =
  `${faults.length} faults in ${headings.length} charts: ${faults.map(text => text.textContent)}`;
</script>
END

browse page.html > found
grep -q ">0 faults in $(grep -c '^<svg' page.html) charts" found || { cat found >&2; exit 1; }

// Which spellings are one hotel or holiday, and how a name is printed.
import random
import server/scenarios { CommandResult }
import ../by_hand { Chain }
import ../fixtures { inn_ledger }
import ../main { with_tool }
import ./tool { run_on, run_pace, run_sized, single_spaced }

test "a hotel is the same with any i, and any run of spaces, but not with an accent"
    with scenarios {
  with_tool(() => {
    rows: List<Str> = [
      "İzmir Işık,R1,booked,2026-03-20,2026-03-24,2026-03-25,12",
      "İZMİR IŞIK,R2,booked,2026-03-23,2026-03-24,2026-03-25,1",
      "Harbor Inn,R1,booked,2026-03-20,2026-03-24,2026-03-25,20",
      "Harbor\u{a0}Inn,R2,booked,2026-03-21,2026-03-24,2026-03-25,35",
      "HARBOR  INN,R1,changed,2026-03-23,2026-03-24,2026-03-25,18",
      "Jasmine,R1,booked,2026-03-23,2026-03-24,2026-03-25,2",
      "Hârbor Inn,R1,booked,2026-03-23,2026-03-24,2026-03-25,7",
    ]

    stdout = """
      As of Mon 2026-03-23
      hotel       night           held  likely  range  usual  matches  outlook      holiday
      Harbor Inn  Tue 2026-03-24    53       -      -      -        0  no forecast
      Hârbor Inn  Tue 2026-03-24     7       -      -      -        0  no forecast
      İzmir Işık  Tue 2026-03-24    13       -      -      -        0  no forecast
      Jasmine     Tue 2026-03-24     2       -      -      -        0  no forecast

      """

    expect run_on(rows, "--nights 1") == CommandResult { stdout }
  })
}

test "a hotel may be spelled another way in the rooms list and in --hotel" with scenarios {
  with_tool(() => {
    rows: List<Str> = [
      "King's Inn,R1,booked,2026-03-20,2026-03-24,2026-03-25,6",
      "King’s Inn,R2,booked,2026-03-23,2026-03-24,2026-03-25,3",
      "Abbey,R1,booked,2026-03-23,2026-03-24,2026-03-25,2",
    ]

    stdout = """
      As of Mon 2026-03-23
      hotel       night           held  likely  range  usual  size  occupancy  matches  outlook      holiday
      King's Inn  Tue 2026-03-24     9       -      -      -    40          -        0  no forecast

      """

    expect run_sized(rows, ["KİNG’S\u{a0}INN,2026-01-01,40"], "--hotel \"king’s  inn\" --nights 1")
      == CommandResult { stdout }
  })
}

test "a holiday keeps its matches and its nights' numbers when it's respelled" with scenarios {
  with_tool(() => {
    rows: List<Str> = [
      "Inn,A1,booked,2023-01-10,2023-06-28,2023-06-30,6",
      "Inn,A2,booked,2023-06-28,2023-06-28,2023-06-29,2",
      "Inn,B1,booked,2024-05-01,2024-06-16,2024-06-18,7",
      "Inn,B2,booked,2024-06-16,2024-06-16,2024-06-17,3",
      "Inn,C1,booked,2025-05-01,2025-06-06,2025-06-08,8",
      "Inn,C2,booked,2025-06-06,2025-06-06,2025-06-07,4",
      "Inn,D1,booked,2026-05-26,2026-05-27,2026-05-29,5",
    ]

    holiday_rows: List<Str> = [
      "2023-06-28,KURBAN BAYRAMI",
      "2023-06-29,KURBAN BAYRAMI",
      "2024-06-16,KURBAN BAYRAMI",
      "2024-06-17,Kurban  Bayramı",
      "2025-06-06,Kurban Bayramı",
      "2025-06-07,Kurban Bayramı",
      "2026-05-27,Kurban Bayramı",
      "2026-05-28,Kurban Bayramı",
    ]

    stdout = """
      As of Tue 2026-05-26
      hotel  night           held  likely  range  usual  matches  outlook  holiday
      Inn    Wed 2026-05-27     5       8    7-9     10        3  WEAK     Kurban Bayramı
      Inn    Thu 2026-05-28     5       5    5-5      7        3  WEAK     Kurban Bayramı, night 2

      """

    expect run_on(rows, "--nights 2", holiday_rows).stdout == stdout
  })
}

test "a name can't break a warning" with scenarios {
  with_tool(() => {
    scenarios.write_file("reservations.csv", inn_ledger.replace("Inn", "\"Café\n\u{1b}[2J\""))
    stderr = run_pace("--as-of 2026-03-24").stderr
    expect stderr.lines().size == 2 and stderr.lines().all(line => line.starts_with("pace: Café"))
    expect not stderr.contains("\u{1b}")
  })
}

// Longer names for an invented chain. Each pair begins alike, so that its order is at stake too.
const full_names: List<(Str, Str)> = [
  ("Abbey", "Iris's Abbey"),
  ("Inn", "Iris's Inn"),
  ("Fair", "King's Fair"),
  ("Gala", "King's Gala"),
  ("Ritz", "Ritz Vi\u{301}a"),
]

const other_spellings: List<(Char, List<Str>)> = [
  ('i', ["i", "I", "İ", "ı", "I\u{307}"]),
  (' ', [" ", "  ", "\u{a0}", "\u{202f}", " \u{a0}\u{2007}"]),
  ('\'', ["'", "’"]),
]

fn respelled(name: Str, edit rng: random.Rng) -> Text {
  var spelled = ""
  for letter in name.chars {
    others = other_spellings.first_where(entry => entry.0 == letter.lower_ascii())?.1 else []
    spelled.add(if others.is_empty() { "{letter}" } else { others[rng.below(others.size)] })
  }

  spelled
}

// Undoes `respelled`, and leaves lower case and single spaces.
fn plainly_spelled(output: Str) -> List<Text> {
  var text: Text = output
  for (letter, others) in other_spellings {
    for other in reverse others { text = text.replace(other, "{letter}") }
  }

  text.lower_ascii().lines().map(line => single_spaced(line))
}

// The table and the warnings, once each use of a name has been through `spell`.
fn run_spelled(chain: Chain, ledger_file: Str, hotel: Str?, spell: fn(Str) -> Text) -> List<Text> {
  files = [
    ("reservations.csv", ledger_file),
    ("holidays.csv", chain.holidays_file()),
    ("rooms.csv", chain.sizes_file()),
  ]
  for (path, file) in files {
    var text = ""
    for line in file.lines() {
      (short, full) = full_names.first_where(pair => line.contains(pair.0)) else ("", "")
      text.add(if short.is_empty() { "{line}\n" } else { "{line.replace(short, spell(full))}\n" })
    }

    scenarios.write_file(path, text)
  }

  only = if hotel is some(name) { " --hotel \"{spell(name)}\"" } else { "" }
  result = run_pace("{chain.options()}{only}")
  expect result.exit_code == 0
  plainly_spelled(result.stdout + result.stderr)
}

test "respelling names, in any file or --hotel, changes nothing else" (seed: u64) with scenarios {
  with_tool(() => {
    var rng = random.new(seed)
    var chain = by_hand.invent(edit rng)
    chain.holidays += by_hand.patchy_holidays(edit rng, chain.as_of, chain.nights)
      .map(((day, name)) => (day, name.replace("FAIR", "Fair")))
    file = chain.reservations_file(edit rng)
    hotel: Str? = if rng.chance(0.3) { "Iris's Inn" } else { none }
    expect run_spelled(chain, file, hotel, name => respelled(name, edit rng))
      == run_spelled(chain, file, hotel, name => name)
  })
}

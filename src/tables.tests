import random
import ./compiler
import ./listing
import ./source { Lines }
import ./trial { checked_run }

// Few enough values that a table often has one twice. The last of each kind is in no table.
const kinds: List<(Text, Text)> = [
  ("Int", "0 1 2 3 4 5 6 4294967296 9223372036854775807 -1"),
  ("Time", "0s 1ms 480ms 0.48s 1s 60s 1m 9223372036854775807ms -1s"),
  ("Text", `"" "a" "b" "ab" "é" "peony-75" "peony-76" "peony-750" "peony-77"`),
  ("Bool", "true false true"),
]

fn written(edit rng: random.Rng, values: Str) -> Text {
  words = values.words().list()
  words[rng.below(words.size - 1)]
}

// Ways to write a table of `a` and `b`: its start, its end, and rows in which `A` and `B` are
// values and `?` is the body.
const layouts: List<(Text, Text, List<Text>)> = [
  (`match a {`, `_ => ? }`, ["A => ?,"]),
  (`match a {`, `}`, ["A => ?,"]),
  (
    `match ([a], (a, b)) {`,
    `other => ? }`,
    [
      "(_, (A, B)) => ?,",
      "(_, (A, _)) => ?,",
      "(x, (y, B)) => ?,",
      "([A], (_, B)) => ?,",
      "([..rest], _) => ?,",
    ],
  ),
  (`match (a, [b]) {`, `_ => ? }`, ["(A, [B]) => ?,", "(A, []) => ?,", "(A, _) => ?,"]),
  (
    `let is_it = a == A; let it = A;`,
    `{ ? }`,
    [
      `if a == A { ? } else`,
      `if A == a { ? } else`,
      `if b == B { ? } else`,
      `if a != A { ? } else`,
      `if a == it { ? } else`,
      `if is_it { ? } else`,
      `if not is_it { ? } else`,
      `if B == B { ? } else`,
      `if a == A and b == B { ? } else`,
      `if { fire "tried" on 0 at 0s; a == A } { ? } else`,
      `if { let true = b == b; a == A } { ? } else`,
    ],
  ),
]

// A show that looks up every pair of values in a table, most of whose rows are written one way.
fn table_show(seed: u64) -> Text {
  var rng = random.new(seed), body = ""
  (a_type, a_values) = kinds[rng.below(kinds.size)]
  (b_type, b_values) = kinds[rng.below(kinds.size)]
  (start, end, rows) = layouts[rng.below(layouts.size)]
  var lines: List<Text> = [start], usual = rng.below(rows.size)
  for _ in 0..rng.between(4, 30) {
    if rng.chance(0.08) { usual = rng.below(rows.size) }
    lines.push(rows[usual])
  }

  for index, line in lines + [end] {
    filled =
      line.replace("A", written(edit rng, a_values)).replace("B", written(edit rng, b_values))
    body.add(filled.replace("?", "fire \"row\" on {index} at 0s") + "\n")
  }

  if rng.chance(0.3) { body = "fn() \{ {body} }()" }
  if rng.chance(0.5) { body.add(`; fire "after" on 0 at 0s`) }
  a = if a_type == "Text" and rng.chance(0.5) { `a + ""` } else { "a" }
  b = if b_type == "Text" and rng.chance(0.5) { `"" + b` } else { "b" }
  """
    fn shoot(a: {a_type}, b: {b_type}) \{ {body} }
    show s \{
      for a in [{a_values.replace(" ", ", ")}] \{
        for b in [{b_values.replace(" ", ", ")}] \{ shoot({a}, {b}) }
      }
    }
    """
}

fn check_table(seed: u64) {
  ending = checked_run(table_show(seed))
  expect ending is :fired(_) or ending == :faulted("no pattern here matches the value")
}

test "a random table picks the arm that trying them in turn does" (seed: u64) { check_table(seed) }

test "a fixed set of random tables agree too, and plenty are looked up" {
  set_time_limit(120s)
  for seed in 0..400 { check_table(u64(seed)) }
  programs = List.filled_by(400, seed => compiler.compile(table_show(u64(seed))))
  expect programs.count(program => not program.tables.is_empty()) > 200
}

test "the compiled form lists each key once, with its first arm" {
  arms = [5, 6, 5, 5, 5, 5, 5, 6].map(n => "(_, {n}) => n,").join("")
  text = "fn f(n: Int, pair: (Int, Int)) -> Int \{ match pair \{ {arms} } }"
  expect listing.listing(compiler.compile(text), Lines.new(text))
    .contains("0  look up (x3[1]), and go to 1 if (5), 6 if (6), or else 41\n")
}

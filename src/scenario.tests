import random

const least = "running v1\nreplicas 4\n"

test "every setting is read" {
  scenario = parse("""
    # A comment, and a blank line.

    running v1
    replicas 6  # Another comment.
    surge 2
    unavailable 3
    hosts 4
    capacity 5
    delay 2..7
    loss 10%
    repeats 20%
    timeout 30
    patience 400
    seed -8
    version v1 drain 9 broken startup 11
    """)

  expect scenario == Scenario {
    hosts: 4,
    capacity: 5,
    limits: Limits { desired: 6, surge: 2, unavailable: 3 },
    environment: Environment {
      conditions: Conditions { min_delay: 2, max_delay: 7, loss: 10, repeats: 20 },
      behaviors: Map.of_pairs([("v1", Behavior { startup: 11, drain: 9, is_broken: true })]),
      timeout: 30,
    },
    seed: -8,
    patience: 400,
    versions: ["v1"],
  }
}

test "the default timeout allows for the delay" {
  expect parse(least + "delay 25").environment.timeout == 35
}

test "every event is read, and they're put in order by tick and then by line" {
  scenario = parse(
    least + """
      at 9 release v3
      at 9 rollback
      at 0 release v2
      at 10 replicas 1
      at 11 surge 2
      at 12 unavailable 3
      at 13 cut h1
      at 14 heal h2
      at 15 crash h3
      at 16 restart h1
      at 17 fail 2 v3
      at 18 recover v1
      at 19 release v2 soak 1000000 deadline 7 canary 1
      at 20 release v3 soak 0
      at 21 close h2
      at 22 open h3
      """
  )

  expected: List<Event> = [
    :release("v2", none),
    :release("v3", none),
    :rollback,
    :replicas(1),
    :surge(2),
    :unavailable(3),
    :cut(0),
    :heal(1),
    :crash(2),
    :restart(0),
    :fail(2, "v3"),
    :recover("v1"),
    :release("v2", Guard { canary: 1, soak: 1_000_000, deadline: 7 }),
    :release("v3", Guard { canary: none, soak: 0, deadline: none }),
    :close(1),
    :open(2),
  ]

  expect scenario.events.map(scheduled => scheduled.event) == expected
  expect scenario.versions.join(" ") == "v1 v2 v3"
}

fn complaint(text: Str) -> Text {
  _ = parse(text) catch mistake { return mistake.text() }
  "no mistake"
}

table Wrong  | line: Str              | message: Str {
  unknown    | "colour red"           | "'colour red' isn't a setting"
  twice      | "replicas 5"           | "'replicas' is given twice"
  negative   | "surge -1"             | "expected a number from 0 to 1,000,000, not '-1'"
  huge       | "at 1000001 rollback"  | "expected a number from 0 to 1,000,000, not '1000001'"
  no_hosts   | "hosts 0"              | "expected a number from 1 to 1,000,000, not '0'"
  backward   | "delay 5..2"           | "expected a number from 5 to 1,000,000, not '2'"
  share      | "loss 101%"            | "expected 0% to 100%, not '101%'"
  seed       | "seed x"               | "'x' isn't a whole number"
  host       | "at 1 cut h4"          | "expected a host from h1 to h3, not 'h4'"
  close      | "at 1 close h4"        | "expected a host from h1 to h3, not 'h4'"
  open       | "at 1 open h0"         | "expected a host from h1 to h3, not 'h0'"
  bare_at    | "at"                   | "expected a tick and an event after 'at'"
  event      | "at 1 release"         | "'release' isn't an event"
  behavior   | "version v1 startup"   | "expected 'startup TICKS', 'drain TICKS' or 'broken'"
  unused     | "version v2 broken"    | "v2 is never running or released"
  misspelled | "at 1 fail 1 V1"       | "V1 is never running or released"
  escape     | "at 1 release \u{1b}x" | "there's a control character here"
}

test "a mistake is named, with its line" {
  wrong = each(Wrong.all)
  expect complaint(least + wrong.line) == "line 3: {wrong.message}"
}

test "a release's parts are checked" {
  (words, message) = each(
    ("canary 0", "expected a number from 1 to 1,000,000, not '0'"),
    ("deadline 0", "expected a number from 1 to 1,000,000, not '0'"),
    ("soak 1000001", "expected a number from 0 to 1,000,000, not '1000001'"),
    ("soak 1 canary", "'release v2 soak 1 canary' isn't an event"),
    ("v3", "'release v2 v3' isn't an event"),
  )

  expect complaint("{least}at 1 release v2 {words}") == "line 3: {message}"
}

expect complaint("") == "'running' is missing"
expect complaint("running v1") == "'replicas' is missing"

// What should be said of these settings or parts: that the first to repeat a name is given twice.
fn complaint_of_repeats(phrases: [Text], line_of: fn(Int) -> Int) -> Text {
  names = phrases.map(phrase => Text(phrase.cut(' ').0))
  for index, name in names {
    if names[..index].has(name) { return "line {line_of(index)}: '{name}' is given twice" }
  }

  "no mistake"
}

const settings: List<Text> = [
  "surge 1", "surge 2", "unavailable 0", "hosts 3", "capacity 9", "delay 1", "loss 0%",
  "repeats 5%", "timeout 11", "patience 7", "seed 1",
]

const parts: List<Text> = ["startup 3", "startup 9", "drain 1", "drain 4", "broken"]
const guard_parts: List<Text> = ["canary 1", "canary 2", "soak 0", "soak 9", "deadline 5"]

test "whatever is given twice is refused, even with the same or the default value" (
  picks: List<u8>,
) {
  lines = picks.map(pick => settings[Int(pick) % settings.size])
  expect complaint(least + lines.join("\n")) == complaint_of_repeats(lines, index => index + 3)

  words = picks.map(pick => parts[Int(pick) % parts.size])
  expect complaint("{least}version v1 {words.join(" ")}") == complaint_of_repeats(words, _ => 3)

  guard = picks.map(pick => guard_parts[Int(pick) % guard_parts.size])
  expect complaint("{least}at 1 release v2 {guard.join(" ")}")
    == complaint_of_repeats(guard, _ => 3)
}

test "two versions may each have the same part" {
  expect complaint(least + "version v1 drain 2\nversion v2 drain 2\nat 1 release v2")
    == "no mistake"
}

const vocabulary: List<Text> = [
  "\n", "at", "version", "v1", "startup", "broken", "delay", "3..1", "..", "0", "7", "fail", "cut",
  "h0", "h1", "loss", "%", "-9223372036854775808", "é", "release", "canary", "soak", "deadline",
]

test "no jumble of words causes a panic" (picks: List<u8>) {
  _ = complaint(least + picks.map(pick => vocabulary[Int(pick) % vocabulary.size]).join(" "))
}

// Joins from `fewest` to `most` random pieces.
fn draw_text(edit rng: random.Rng, pieces: [Text], fewest: Int, most: Int) -> Text {
  List.filled_by(rng.between(fewest, most), _ => pieces[rng.below(pieces.size)]).join("")
}

const blanks: List<Text> = [" ", "\t", "\u{c}"]
const letters: List<Text> = ["a", "7", "é", ";", "/", "\\", "\"", "'", "-", "\u{a0}"]

fn draw_word(edit rng: random.Rng) -> Text {
  draw_text(edit rng, letters, 1, 1) + draw_text(edit rng, letters + ["#", "#", "#"], 0, 3)
}

// Writes the words on one line, with random spacing and perhaps a comment.
fn draw_layout(edit rng: random.Rng, words: [Text]) -> Text {
  var line = draw_text(edit rng, blanks, 0, 2)
  for word in words { line.add(word + draw_text(edit rng, blanks, 1, 2)) }
  if rng.chance(0.5) { return line.trim_end() }
  line + "#" + draw_text(edit rng, letters + blanks + ["#", "\u{1b}"], 0, 6)
}

// An LF straight after a CR would make one line ending of the two.
fn draw_line_ending(edit rng: random.Rng, before: Str) -> Text {
  ending = draw_text(edit rng, ["\n", "\r\n", "\r"], 1, 1)
  if before.ends_with("\r") and ending == "\n" { "\r\n" } else { ending }
}

test "every word outside a comment is read whole, on its own line" (seed: u32) {
  var rng = random.new(seed), text = "", written = List<Line>()
  if rng.chance(0.2) { text.add("\u{feff}") }
  for line_number in 1..=rng.between(1, 8) {
    if line_number > 1 { text.add(draw_line_ending(edit rng, text)) }
    words = List.filled_by(rng.below(4), _ => draw_word(edit rng))
    text.add(draw_layout(edit rng, words))
    if not words.is_empty() { written.push(Line { line_number, words }) }
  }

  expect read_lines(text) == written
}

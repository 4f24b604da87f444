// Reads a scenario: the settings of a simulation, and what happens at which tick. README.md gives
// the format.
import ./cluster { Environment, Event }
import ./host { Behavior }
import ./limits { Count, Limits }
import ./network { Conditions, Percent }
import ./protocol { Version }
import ./rollout { Guard }

pub data Scheduled { tick: Int, event: Event, line: Line }

pub data Scenario {
  hosts: Count = 3,
  capacity: Int? = none,
  limits: Limits = Limits { desired: 0, surge: 1, unavailable: 0 },
  environment: Environment = Environment {},
  seed: Int = 1,
  patience: Int = 100_000,       // how many ticks to go on for after the last event
  versions: List<Version> = [],  // the one that's running at first, and the others as released
  events: List<Scheduled> = [],  // in the order that they happen
}

pub data Mistake { line_number: Int?, message: Text }

pub Mistake is Shown {
  fn text(self) -> Text {
    if @line_number is some(number) { "line {number}: {@message}" } else { @message }
  }
}

pub data Line { line_number: Int, words: List<Text> }

pub fn Line.mistake(self, message: Str) -> Mistake {
  Mistake { line_number: @line_number, message }
}

fn Line.number(self, word: Str, least: Int = 0) -> Count {
  if word.to_int() is some(number) and number >= least and Count.of(number) is some(count) {
    return count
  }

  fail @mistake("expected a number from {least} to 1,000,000, not '{word}'")
}

fn Line.percent(self, word: Str) -> Percent {
  if word.strip_suffix("%")?.to_int() is some(number) and Percent.of(number) is some(percent) {
    return percent
  }

  fail @mistake("expected 0% to 100%, not '{word}'")
}

fn Line.delays(self, word: Str) -> (Int, Int) {
  (first, last) = word.cut_text("..")
  least = @number(first, least: 1)
  (least, @number(last else first, least))
}

fn Line.host(self, word: Str, hosts: Int) -> Size {
  if word.strip_prefix("h")?.to_int() is some(number) and 1 <= number <= hosts { return number - 1 }
  fail @mistake("expected a host from h1 to h{hosts}, not '{word}'")
}

pub fn host_name(host: Int) -> Text { "h{host + 1}" }

fn Line.note_given(self, name: Str, edit given: Set<Text>) {
  if given.has(name) { fail @mistake("'{name}' is given twice") }
  given.add(name)
}

// Reads what follows "version NAME".
fn Line.behavior(self) -> Behavior {
  var behavior = Behavior {}, given = Set<Text>(), rest = @words[2..]
  loop {
    match rest {
      [] => return behavior
      ["broken", ..] => behavior.is_broken = true
      ["startup", ticks, ..] => behavior.startup = @number(ticks, least: 1)
      ["drain", ticks, ..] => behavior.drain = @number(ticks, least: 1)
      else => fail @mistake("expected 'startup TICKS', 'drain TICKS' or 'broken'")
    }

    @note_given(rest[0], edit given)
    rest = rest[if rest[0] == "broken" { 1 } else { 2 }..]
  }
}

fn Line.unknown_event(self) -> Mistake { @mistake("'{@words[2..].join(" ")}' isn't an event") }

// Reads what follows "at TICK release NAME".
fn Line.guard(self) -> Guard {
  var guard = Guard {}, given = Set<Text>()
  for words in @words[4..].chunks(2) {
    match words {
      ["canary", count] => guard.canary = @number(count, least: 1)
      ["soak", ticks] => guard.soak = @number(ticks)
      ["deadline", ticks] => guard.deadline = @number(ticks, least: 1)
      else => fail @unknown_event()
    }

    @note_given(words[0], edit given)
  }

  guard
}

fn Line.scheduled(self, hosts: Int) -> Scheduled {
  ["at", tick, ..] = @words else fail @mistake("expected a tick and an event after 'at'")
  event: Event = match @words[2..] {
    ["release", version] => :release(version, none)
    ["release", version, ..] => :release(version, @guard())
    ["rollback"] => :rollback
    ["replicas", count] => :replicas(@number(count))
    ["surge", count] => :surge(@number(count))
    ["unavailable", count] => :unavailable(@number(count))
    ["close", host] => :close(@host(host, hosts))
    ["open", host] => :open(@host(host, hosts))
    ["cut", host] => :cut(@host(host, hosts))
    ["heal", host] => :heal(@host(host, hosts))
    ["crash", host] => :crash(@host(host, hosts))
    ["restart", host] => :restart(@host(host, hosts))
    ["fail", count, version] => :fail(@number(count), version)
    ["recover", version] => :recover(version)
    else => fail @unknown_event()
  }

  Scheduled { tick: @number(tick), event, line: self }
}

fn Scenario.set(edit self, line: Line) {
  match line.words {
    ["running", version] => @versions = [version]
    ["replicas", count] => @limits.desired = line.number(count)
    ["surge", count] => @limits.surge = line.number(count)
    ["unavailable", count] => @limits.unavailable = line.number(count)
    ["hosts", count] => @hosts = line.number(count, least: 1)
    ["capacity", count] => @capacity = line.number(count)
    ["delay", range] => {
      (min_delay, max_delay) = line.delays(range)
      @environment.conditions = Conditions { ..@environment.conditions, min_delay, max_delay }
    }
    ["loss", share] => @environment.conditions.loss = line.percent(share)
    ["repeats", share] => @environment.conditions.repeats = line.percent(share)
    ["timeout", ticks] => @environment.timeout = line.number(ticks)
    ["patience", ticks] => @patience = line.number(ticks)
    ["seed", seed] => @seed = seed.to_int() else fail line.mistake("'{seed}' isn't a whole number")
    ["version", version, ..] => @environment.behaviors[version] = line.behavior()
    else => fail line.mistake("'{line.words.join(" ")}' isn't a setting")
  }
}

// A comment begins where a word would. Any other # is part of its word, as in "build#12".
fn words_before_comment(line: Str) -> List<Text> {
  var words = List<Text>()
  for word in line.words() {
    if word.starts_with("#") { break }
    words.push(word)
  }

  words
}

// A line ends with LF, CRLF or a lone CR. Leaves out comments and blank lines.
fn read_lines(text: Str) -> List<Line> {
  var lines = List<Line>()
  with_lf_endings = text.replace("\r\n", "\n").replace("\r", "\n")
  for index, whole in with_lf_endings.trim_prefix("\u{feff}").lines() {
    line = Line { line_number: index + 1, words: words_before_comment(whole) }
    if line.words.any(word => word.chars.any(c => c.is_unsafe_to_print())) {
      fail line.mistake("there's a control character here")
    }

    if not line.words.is_empty() { lines.push(line) }
  }

  lines
}

// A misspelled version would otherwise just have no effect.
fn Scenario.check_version(self, line: Line) {
  (["version", version, ..] | ["at", _, "fail", _, version] | ["at", _, "recover", version]) =
    line.words else return
  if not @versions.has(version) { fail line.mistake("{version} is never running or released") }
}

pub fn parse(text: Str) -> Scenario {
  lines = read_lines(text)
  var scenario = Scenario {}, given = Set<Text>()
  for line in lines.filter(line => line.words[0] != "at") {
    scenario.set(line)
    name = line.words.first_items(if line.words[0] == "version" { 2 } else { 1 }).join(" ")
    line.note_given(name, edit given)
  }

  for name in ["running", "replicas"] {
    if not given.has(name) {
      fail Mistake { line_number: none, message: "'{name}' is missing" }
    }
  }

  if not given.has("timeout") {
    scenario.environment.timeout += scenario.environment.conditions.max_delay
  }

  for line in lines.filter(line => line.words[0] == "at") {
    scenario.events.push(line.scheduled(scenario.hosts))
  }

  scenario.events.sort_by(scheduled => scheduled.tick)
  for scheduled in scenario.events {
    if scheduled.event is :release(version, _) { scenario.versions.push_unique(version) }
  }

  for line in lines { scenario.check_version(line) }
  scenario
}

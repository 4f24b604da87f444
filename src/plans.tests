// Random scenarios, both as they're meant and as they're written down.
import random
import ./cluster { Environment, Event }
import ./host { Behavior }
import ./limits { Limits }
import ./models/releases
import ./network { Conditions }

const names: List<Text> = ["v1", "v2", "v3"]

pub data Cue { tick: Int, event: Event, words: Text }

// A scenario as it's meant, before it's written down.
pub data Plan {
  limits: Limits,
  hosts: Size,
  capacity: Int,
  environment: Environment,
  patience: Int,
  seed: Int,
  cues: List<Cue>,
}

fn draw_cue(edit rng: random.Rng, tick: Int, hosts: Size) -> Cue {
  version = names[rng.below(names.size)]
  host = rng.below(hosts)
  count = rng.below(4)
  (event, words) = match rng.below(13) {
    0..=2 => (Event.release(version, none), "release {version}")
    3 => (Event.rollback, "rollback")
    4 => (Event.replicas(2 * count), "replicas {2 * count}")
    5 => (Event.surge(count), "surge {count}")
    6 => (Event.unavailable(count), "unavailable {count}")
    7 => (Event.cut(host), "cut h{host + 1}")
    8 => (Event.heal(host), "heal h{host + 1}")
    9 => (Event.crash(host), "crash h{host + 1}")
    10 => (Event.restart(host), "restart h{host + 1}")
    11 => (Event.fail(count, "v1"), "fail {count} v1")
    else => (Event.recover("v1"), "recover v1")
  }

  Cue { tick, event, words }
}

// Writes a guard's parts in a random order, and leaves out a soak of 0 if it can.
fn guarded_cue(edit rng: random.Rng, tick: Int) -> Cue {
  version = names[rng.below(names.size)]
  guard = releases.random_guard(edit rng)
  var parts = List<Text>()
  if guard.canary is some(count) { parts.push("canary {count}") }
  if guard.deadline is some(ticks) { parts.push("deadline {ticks}") }
  if guard.soak > 0 or parts.is_empty() { parts.push("soak {guard.soak}") }
  rng.shuffle(edit parts)
  Cue { tick, event: :release(version, guard), words: "release {version} {parts.join(" ")}" }
}

fn closing_cue(edit rng: random.Rng, tick: Int, hosts: Size) -> Cue {
  host = rng.below(hosts)
  if rng.chance(0.7) {
    return Cue { tick, event: :close(host), words: "close h{host + 1}" }
  }

  Cue { tick, event: :open(host), words: "open h{host + 1}" }
}

// The versions that a rollback would go back through, ending with the one that's wanted, if there
// has been no abort.
pub fn standing_releases(cues: [Cue]) -> List<Text> {
  var standing: List<Text> = ["v1"]
  for cue in cues {
    if cue.event is :release(version, _) and standing.last() != version { standing.push(version) }
    if cue.event == :rollback { _ = standing.pop() }
  }

  standing
}

pub fn Plan.new(seed: Int, has_guards: Bool, has_closings: Bool) -> Plan {
  var rng = random.new(seed), cues = List<Cue>(), tick = 0
  hosts = rng.between(1, 3)
  for _ in 0..rng.below(9) {
    tick += [0, 1, 5, 40][rng.below(4)]  // Some events tie, some overlap and some find it at rest.
    if has_closings and rng.chance(0.4) {
      cues.push(closing_cue(edit rng, tick, hosts))
      continue
    }

    is_guarded = has_guards and rng.chance(0.3)
    cue = if is_guarded { guarded_cue(edit rng, tick) } else { draw_cue(edit rng, tick, hosts) }
    if cue.event != :rollback or standing_releases(cues).size > 1 { cues.push(cue) }
  }

  var behaviors = Map<Text, Behavior>()
  for version in versions_in(cues) {
    behaviors[version] = Behavior {
      startup: rng.between(1, 5),
      drain: rng.between(1, 3),
      is_broken: rng.chance(0.3),
    }
  }

  conditions = Conditions {
    max_delay: rng.between(1, 4),
    loss: 30 * rng.below(2),
    repeats: 30 * rng.below(2),
  }

  Plan {
    limits: Limits { desired: rng.below(6), surge: rng.below(3), unavailable: rng.below(3) },
    hosts,
    capacity: rng.between(2, 9),
    environment: Environment { conditions, behaviors, timeout: rng.below(12) },
    patience: [0, 4, 500, 500][rng.below(4)],
    seed,
    cues,
  }
}

pub fn versions_in(cues: [Cue]) -> List<Text> {
  var versions: List<Text> = ["v1"]
  for cue in cues {
    if cue.event is :release(version, _) { versions.push_unique(version) }
  }

  versions
}

pub fn Plan.written(self) -> Text {
  Environment { conditions, behaviors, timeout } = @environment
  var text = """
    running v1
    replicas {@limits.desired}
    surge {@limits.surge}
    unavailable {@limits.unavailable}
    hosts {@hosts}
    capacity {@capacity}
    delay 1..{conditions.max_delay}
    loss {conditions.loss}%
    repeats {conditions.repeats}%
    timeout {timeout}
    patience {@patience}
    seed {@seed}
    """

  for version, behavior in behaviors {
    text.add("\nversion {version} startup {behavior.startup} drain {behavior.drain}")
    if behavior.is_broken { text.add(" broken") }
  }

  for cue in @cues { text.add("\nat {cue.tick} {cue.words}") }
  text
}

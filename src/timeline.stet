// The table that a run prints: the count of each version over time.
import unicode
import ./cluster { Cluster }
import ./protocol { Version }

pub data Tally { ready: Int = 0, total: Int = 0 }

pub data Counts {
  versions: List<Tally>,  // what's really on the hosts
  known_ready: Int,
  counted: Int,
  floor: Int,
  ceiling: Int,
}

pub fn Counts.of(cluster: Cluster, versions: [Version]) -> Counts {
  var tallies = Map.of(versions, version => (version, Tally {}))
  for site in cluster.sites {
    for _, instance in site.host.instances {
      edit tally = tallies[instance.version]
      tally.total += 1
      if instance.status == :ready { tally.ready += 1 }
    }
  }

  controller = cluster.controller
  Counts {
    versions: tallies.values(),
    known_ready: controller.known_ready(),
    counted: controller.counted(),
    floor: controller.limits.floor(),
    ceiling: controller.limits.ceiling(),
  }
}

pub data Row {
  tick: Int?,  // This is none for the state at the start.
  counts: Counts,
  notes: List<Text> = [],
  reasons: List<Text> = [],  // for a stall, printed below the row
}

fn Row.cells(self) -> List<Text> {
  var cells: List<Text> = [if @tick is some(tick) { "{tick}" } else { "start" }]
  for tally in @counts.versions {
    cells.push(if tally.total == 0 { "." } else { "{tally.ready}/{tally.total}" })
  }

  ready = @counts.versions.sum(tally => tally.ready)
  total = @counts.versions.sum(tally => tally.total)
  for number in [
    ready,
    @counts.known_ready,
    @counts.floor,
    total,
    @counts.counted,
    @counts.ceiling,
  ] {
    cells.push("{number}")
  }

  if not @notes.is_empty() { cells.push(@notes.join(", ")) }
  cells
}

pub fn format(versions: [Version], rows: [Row]) -> Text {
  var heading: List<Text> = ["tick"]
  heading.extend(versions)
  heading.append(["ready", "known", "floor", "total", "counted", "ceiling"])

  var cells: List<List<Text>> = [heading]
  cells.append(rows.map(row => row.cells()))
  aligned = unicode.format_table(cells, List.filled(heading.size, unicode.Align.right))
  lines = aligned.lines()

  var output = "{lines[0]}\n"
  for index, row in rows {
    output.add("{lines[index + 1]}\n")
    for reason in row.reasons { output.add("       - {reason}\n") }
  }

  output
}

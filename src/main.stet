// waves [FILE] [--seed N]
import cli
import io
import system
import ./scenario { Mistake }
import ./simulation
import ./timeline

// Plays a deployment scenario, and prints the count of each version over time.
data Options {
  file: cli.File?,  // the scenario, which is otherwise read from standard input
  seed: Int?,       // use this seed for the network, in place of the scenario's
}

Options is cli.Cli { file as "FILE" }

// Returns the text to print, and how the run ended.
fn play(options: Options) -> (Text, simulation.Verdict) {
  input = io.reader_or_stdin(options.file?.path()).read_all()
  text = input.utf8() else fail Mistake { line_number: none, message: "the scenario isn't UTF-8" }
  var plan = scenario.parse(text)
  if options.seed is some(seed) { plan.seed = seed }

  run = simulation.run(plan)
  (timeline.format(plan.versions, run.rows), run.verdict)
}

fn report_error(exit_code: u8, message: Str) -> u8 {
  io.report(exit_code, "waves: {system.unquoted_line(message)}")
}

fn main() -> u8 {
  options = cli.read<Options>("waves") catch e { return cli.report(e) }
  (output, verdict) = play(options) catch e { return report_error(2, "{e}") }
  io.with_stdout(add => add(output)) catch e {
    return report_error(3, "the output is incomplete: {e}")
  }

  verdict.exit_code
}

import cli
import io
import system
import ./cover
import ./diary
import ./minutes { Time }
import ./report
import ./scenario { Scenario }
import ./scenario_file { Invalid }
import ./simulation
import ./timeline

// Simulates regional nodes that hand open incidents to colleagues who are starting their day.
data Options {
  seed: Int = 1,  // picks which messages the network delays, loses and repeats
  command: Command,
}

type Command =
  | timeline(scenario: cli.File)  // show who was responsible for each incident at every minute
  | who(scenario: cli.File, time: Time)  // show who was responsible at a time in UTC
  | log(scenario: cli.File)  // show every offer, answer, note and escalation
  | cover(scenario: cli.File)  // show who held incidents outside their shift, and for how long

Options is cli.Cli { command as "COMMAND" }

fn load(file: cli.File) -> Scenario { scenario_file.parse(io.read(file.path())) }

fn output_of(options: Options) -> Text {
  match options.command {
    :timeline(file) => {
      run = simulation.run(load(file), options.seed)
      report.timelines(run.scenario.team, timeline.all_of(run))
    }
    :who(file, time) => {
      loaded = load(file)
      if not loaded.span.has(time.minute) { fail Invalid { message: "{time} is outside the run" } }
      run = simulation.run(loaded, options.seed)
      report.holders_at(run.scenario.team, timeline.all_of(run), time.minute)
    }
    :log(file) => diary.text_of(simulation.run(load(file), options.seed))
    :cover(file) => {
      run = simulation.run(load(file), options.seed)
      report.cover_table(run.scenario.team, cover.loads(run, timeline.all_of(run)))
    }
  }
}

fn main() -> u8 {
  options = cli.read<Options>("handover") catch e { return cli.report(e) }
  output = output_of(options) catch e {
    return match e {
      Invalid(invalid) => io.report(1, "handover: {system.unquoted_line(invalid.message)}")
      io.Error(reason) => io.report(2, "handover: {reason}")
    }
  }

  io.with_stdout(add => add(output)) catch e {
    return io.report(3, "handover: output was lost: {e}")
  }

  0
}

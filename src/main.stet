// The command: it reads a job file, simulates each speed and depth, and draws the chart.
import cli
import io
import system
import ./chart { Chart }
import ./job { Job }
import ./plain
import ./survey
import ./text_chart

// Charts the speeds and depths at which a milling cutter cuts without chatter.
data Options {
  job: cli.File,
  plain: Bool,  // simulate one cell at a time, without SIMD
}

Options is cli.Cli { job as "JOB" }

// The ways that a run can fail. Each one holds the message for the user.
type Failure = bad_input(Text) | write_failed(Text)

fn read_job(file: cli.File) -> Job {
  text = io.read(file.path()) catch e { fail Failure.bad_input("{e}") }
  job.parse(text) catch e { fail Failure.bad_input("{file.text()}: {e}") }
}

fn run(options: Options) {
  job = read_job(options.job)
  chart = Chart(job, settings => {
    if options.plain { plain.label_all(job, settings) } else { survey.label_all(job, settings) }
  })

  report = text_chart.draw(chart)
  io.with_stdout(add => add(report)) catch e { fail Failure.write_failed("{e}") }
}

fn report_error(exit_code: u8, message: Str) -> u8 {
  io.report(exit_code, "chatter: {system.unquoted_line(message)}")
}

fn main() -> u8 {
  options = cli.read<Options>("chatter") catch e { return cli.report(e) }
  run(options) catch failure {
    return match failure {
      :bad_input(message) => report_error(2, message)
      :write_failed(message) => report_error(3, message)
    }
  }

  0
}

// The command: it reads a job file, simulates each speed and depth, draws the chart and
// lists the best settings.
import cli
import io
import system
import ./advice
import ./job { Job, Millimeters }
import ./labeling
import ./outputs
import ./passes
import ./plain
import ./report
import ./survey
import ./svg_chart

// Charts the speeds and depths at which a milling cutter cuts without chatter.
data Options {
  job: cli.File,
  top: Top = 10,        // how many settings to list
  stock: Millimeters?,  // list the equal passes that take off this depth
  svg: cli.File?,       // save the chart as an SVG picture
  csv: cli.File?,       // save every cell's label as CSV
  plain: Bool,          // simulate one cell at a time, without SIMD
}

Options is cli.Cli { job as "JOB", top as "-n --top", stock as "--stock MM" }

type Top = Int where 1 <= it <= job.max_chart_side * job.max_chart_side

// The job file can't be read, or isn't a valid job.
type BadJob { message: Text }

fn read_job(file: cli.File) -> Job {
  text = io.read(file.path()) catch e { fail BadJob { message: "{e}" } }
  job.parse(text) catch e { fail BadJob { message: "{file.text()}: {e}" } }
}

fn run(options: Options) {
  // Both simulations give the same output, so no test can tell which one ran. test/same_labels.sh
  // relies on these.
  claim if succeeds { (plain.label_all called) == options.plain }
  claim if succeeds { (survey.label_all called) == not options.plain }

  // The settings are chosen from the chart of the job that was read. They're for that job, apart
  // from one that's for comparison.
  claim before advice.recommend(for_job, chart, count) {
    last read_job returned job
      and chart.is_map_of(job)
      and ((identical(for_job, job) and count == options.top)
        or (job.tolerance is not none
          and identical(for_job, job.without_tolerance())
          and count == 1))
  }

  // Those are the settings that are listed and drawn.
  claim before report.recommendations(job, chart, picks, _) {
    last read_job returned read_one
      and identical(job, read_one)
      and last advice.recommend(job, chart) returned best
      and picks == best
  }

  // The passes that are listed are for those settings and the user's stock, if there is any.
  claim before report.recommendations(job, chart, picks, plans) {
    if options.stock is some(stock) {
      last passes.plan(job, chart, picks, stock) returned planned and plans == planned
    } else {
      plans is none
    }
  }

  claim before svg_chart.draw(job, chart, picks, _) {
    last read_job returned read_one
      and identical(job, read_one)
      and last advice.recommend(job, chart) returned best
      and picks == best
  }

  claim before report.first_without_tolerance(job, chart, cell) {
    last advice.recommend(job.without_tolerance(), chart) returned best and best == [cell]
  }

  // An output file never replaces the job file.
  claim before outputs.write(file, _) {
    if file is some(output) { outputs.refuse_to_overwrite(options.job, output) returned _ }
  }

  job = read_job(options.job)
  outputs.refuse_clashes(options.job, options.svg, options.csv)

  chart = labeling.make_chart(job, options.plain)
  picks = advice.recommend(job, chart, options.top)
  outputs.save(options.svg, options.csv, job, chart, picks)

  plans = options.stock.map(stock => passes.plan(job, chart, picks, stock, options.plain))
  outputs.print(report.full_text(job, chart, picks, plans))
}

fn report_error(exit_code: u8, message: Str) -> u8 {
  io.report(exit_code, "chatter: {system.unquoted_line(message)}")
}

fn main() -> u8 {
  options = cli.read<Options>("chatter") catch e { return cli.report(e) }
  run(options) catch failure {
    return match failure {
      BadJob(bad_job) => report_error(2, bad_job.message)
      outputs.Clash(clash) => report_error(2, clash.message)
      io.Error(e) => report_error(3, "{e}")  // The job has been read, so an output is at fault.
    }
  }

  0
}

// The command: it reads a job file, simulates each speed and depth, draws the chart and
// lists the best settings.
import cli
import io
import system
import ./advice
import ./job { Job, Millimeters }
import ./labeling
import ./passes
import ./plain
import ./report
import ./survey
import ./svg_chart

// Charts the speeds and depths at which a milling cutter cuts without chatter.
data Options {
  job: cli.File,
  top: Top = 10,        // how many settings to list
  stock: Millimeters?,  // list the equal passes that take off this depth
  svg: cli.File?,       // save the chart as an SVG picture
  csv: cli.File?,       // save every cell's label as CSV
  plain: Bool,          // simulate one cell at a time, without SIMD
}

Options is cli.Cli { job as "JOB", top as "-n --top", stock as "--stock MM" }

type Top = Int where 1 <= it <= job.max_chart_side * job.max_chart_side

// The ways that a run can fail. Each one holds the message for the user.
type Failure = bad_input(Text) | write_failed(Text)

fn read_job(file: cli.File) -> Job {
  text = io.read(file.path()) catch e { fail Failure.bad_input("{e}") }
  job.parse(text) catch e { fail Failure.bad_input("{file.text()}: {e}") }
}

fn refuse_to_overwrite(job_file: cli.File, output: cli.File) {
  is_same = io.is_same_file(job_file.path(), output.path()) catch e {
    fail Failure.write_failed("{e}")  // The job was just read, so it's the output that's at fault.
  }

  if is_same { fail Failure.bad_input("{output.text()} is the job file") }
}

// Whether saving under one of these names would replace what was saved under the other. A device or
// a pipe takes both. While there's no file yet, only the names can be compared.
fn share_a_file(first: Path, second: Path) -> Bool {
  stat = io.stat(first) else return io.is_within(first, second) and io.is_within(second, first)
  stat.kind is :file and io.is_same_file(first, second)
}

fn refuse_shared_output(svg_file: cli.File?, csv_file: cli.File?) {
  (some(svg), some(csv)) = (svg_file, csv_file) else return
  is_shared = share_a_file(svg.path(), csv.path()) catch e { fail Failure.write_failed("{e}") }
  if is_shared { fail Failure.bad_input("--svg and --csv name the same file") }
}

// With no file, this writes to standard output.
fn write(file: cli.File?, fill: fn(fn([u8]) fails io.Error) fails io.Error) {
  io.save_or_print(file?.path(), fill) catch e { fail Failure.write_failed("{e}") }
}

fn run(options: Options) {
  // Both simulations give the same output, so no test can tell which one ran. test/same_labels.sh
  // relies on these.
  claim if succeeds { (plain.label_all called) == options.plain }
  claim if succeeds { (survey.label_all called) == not options.plain }

  // The settings are chosen from the chart of the job that was read. They're for that job, apart
  // from one that's for comparison.
  claim before advice.recommend(for_job, chart, count) {
    last read_job returned job
      and chart.is_map_of(job)
      and ((identical(for_job, job) and count == options.top)
        or (job.tolerance is not none
          and identical(for_job, job.without_tolerance())
          and count == 1))
  }

  // Those are the settings that are listed and drawn.
  claim before report.recommendations(job, chart, picks, _) {
    last read_job returned read_one
      and identical(job, read_one)
      and last advice.recommend(job, chart) returned best
      and picks == best
  }

  // The passes that are listed are for those settings and the user's stock, if there is any.
  claim before report.recommendations(job, chart, picks, plans) {
    if options.stock is some(stock) {
      last passes.plan(job, chart, picks, stock) returned planned and plans == planned
    } else {
      plans is none
    }
  }

  claim before svg_chart.draw(job, chart, picks, _) {
    last read_job returned read_one
      and identical(job, read_one)
      and last advice.recommend(job, chart) returned best
      and picks == best
  }

  claim before report.first_without_tolerance(job, chart, cell) {
    last advice.recommend(job.without_tolerance(), chart) returned best and best == [cell]
  }

  // An output file never replaces the job file.
  claim before write(file, _) {
    if file is some(output) { refuse_to_overwrite(options.job, output) returned _ }
  }

  job = read_job(options.job)
  if options.svg is some(file) { refuse_to_overwrite(options.job, file) }
  if options.csv is some(file) { refuse_to_overwrite(options.job, file) }
  refuse_shared_output(options.svg, options.csv)

  chart = labeling.make_chart(job, options.plain)
  picks = advice.recommend(job, chart, options.top)
  if options.svg is some(file) { write(file, add => svg_chart.draw(job, chart, picks, add)) }

  // A link to a new file, or a name that differs only in case, may lead to the picture by now.
  refuse_shared_output(options.svg, options.csv)
  if options.csv is some(file) { write(file, add => report.write_cells_csv(chart, add)) }

  plans = options.stock.map(stock => passes.plan(job, chart, picks, stock, options.plain))
  text = report.full_text(job, chart, picks, plans)
  write(none, add => add(text))
}

fn report_error(exit_code: u8, message: Str) -> u8 {
  io.report(exit_code, "chatter: {system.unquoted_line(message)}")
}

fn main() -> u8 {
  options = cli.read<Options>("chatter") catch e { return cli.report(e) }
  run(options) catch failure {
    return match failure {
      :bad_input(message) => report_error(2, message)
      :write_failed(message) => report_error(3, message)
    }
  }

  0
}

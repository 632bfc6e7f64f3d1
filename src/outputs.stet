// Saves and prints the results. No output may replace the job file, or the other output.
import cli
import io
import ./chart { Cell, Chart }
import ./job { Job }
import ./report
import ./svg_chart

// Saving would replace a file that has to be kept.
pub data Clash { message: Text }

fn refuse_to_overwrite(job_file: cli.File, output: cli.File) {
  if io.is_same_file(job_file.path(), output.path()) {
    fail Clash { message: "{output.text()} is the job file" }
  }
}

// Whether saving under one of these names would replace what was saved under the other. A device or
// a pipe takes both. While there's no file yet, only the names can be compared.
fn share_a_file(first: Path, second: Path) -> Bool {
  stat = io.stat(first) else return io.is_within(first, second) and io.is_within(second, first)
  stat.kind is :file and io.is_same_file(first, second)
}

fn refuse_shared_output(svg_file: cli.File?, csv_file: cli.File?) {
  (some(svg), some(csv)) = (svg_file, csv_file) else return
  if share_a_file(svg.path(), csv.path()) {
    fail Clash { message: "--svg and --csv name the same file" }
  }
}

pub fn refuse_clashes(job_file: cli.File, svg_file: cli.File?, csv_file: cli.File?) {
  if svg_file is some(file) { refuse_to_overwrite(job_file, file) }
  if csv_file is some(file) { refuse_to_overwrite(job_file, file) }
  refuse_shared_output(svg_file, csv_file)
}

// With no file, this writes to standard output.
fn write(file: cli.File?, fill: fn(fn([u8]) fails io.Error) fails io.Error) {
  io.save_or_print(file?.path(), fill)
}

pub fn save(svg_file: cli.File?, csv_file: cli.File?, job: Job, chart: Chart, picks: [Cell]) {
  if svg_file is some(file) { write(file, add => svg_chart.draw(job, chart, picks, add)) }

  // A link to a new file, or a name that differs only in case, may lead to the picture by now.
  refuse_shared_output(svg_file, csv_file)
  if csv_file is some(file) { write(file, add => report.write_cells_csv(chart, add)) }
}

pub fn print(text: Str) { write(none, add => add(text)) }

// The stability chart: a label for each speed and depth.
import ./firmness
import ./job { Job, Millimeters, Rpm }
import ./labels { Labels }
import ./mechanics { Setting }
import ./span { Span }
import ./verdict { Label }
import ./vetting

// Speeds run across the chart and depths run up it. The labels are stored a speed at a time.
pub data Chart {
  speeds: List<Rpm>,
  depths: List<Millimeters>,
  labels: Labels,
  firm: List<List<Bool>>? = none,  // by column and then row, if the job has a tolerance
}
  where speeds.size > 0,
    depths.size > 0,
    labels.size == speeds.size * depths.size,
    if firm is some(columns) {
      columns.size == speeds.size and every column in columns { column.size == depths.size }
    }

pub data Cell { column: Int, row: Int }

// How a cell is drawn, from best to worst. With a tolerance, a stable cell is firm or marginal.
pub type Grade = stable | firm | marginal | unclear | unstable

pub spec fn Chart.has_ranges_of(self, job: Job) -> Bool {
  job.speeds_rpm.is_listed_by(@speeds) and job.depths_mm.is_listed_by(@depths)
}

// So no two cells have the same setting, and a cell's neighbors are the nearest settings to it.
pub spec fn Chart.is_in_order(self) -> Bool {
  (every j in 0..@speeds.size {
    every i in 0..j { @speeds[i] < @speeds[j] }
  })
    and every j in 0..@depths.size {
      every i in 0..j { @depths[i] < @depths[j] }
    }
}

// Each cell has the label of its own setting.
pub spec fn Chart.has_labels_of(self, job: Job) -> Bool {
  every column, rpm in @speeds {
    every row, depth in @depths {
      @label(column, row) == vetting.label(job, Setting { rpm, depth })
    }
  }
}

pub spec fn Chart.has_firmness_of(self, job: Job) -> Bool {
  tolerance = job.tolerance else return @firm is none
  @firm is not none and every column, rpm in @speeds {
    every row, depth in @depths {
      @is_firm(column, row) == firmness.is_firm(job, tolerance, Setting { rpm, depth })
    }
  }
}

// The chart has the job's speeds and depths, and what it says of each cell is true of that setting.
pub spec fn Chart.is_map_of(self, job: Job) -> Bool {
  @has_ranges_of(job) and @has_labels_of(job) and @has_firmness_of(job)
}

pub fn Chart.label(self, column: Int, row: Int) -> Label {
  require 0 <= column < @speeds.size, 0 <= row < @depths.size

  @labels.get(column * @depths.size + row)
}

// The chart's cells are stable in these rows, at this column and any beside it.
pub spec fn Chart.is_stable_patch(self, column: Int, rows: Span) -> Bool {
  opaque
  every beside in 0..@speeds.size {
    every row in 0..@depths.size {
      if -1 <= beside - column <= 1 and rows.first <= row <= rows.last {
        @label(beside, row) == :stable
      }
    }
  }
}

// Rows and passes both find out about their neighbors here. Cells beyond the chart are left out.
pub fn Chart.is_stable_around(self, column: Int, rows: Span) -> Bool {
  require 0 <= column < @speeds.size

  claim result == @is_stable_patch(column, rows)

  for beside in max(column - 1, 0)..min(column + 2, @speeds.size) {
    for row in max(rows.first, 0)..min(rows.last + 1, @depths.size) {
      if @label(beside, row) != :stable { return false }
    }
  }

  true
}

pub fn Chart.is_firm(self, column: Int, row: Int) -> Bool {
  require 0 <= column < @speeds.size, 0 <= row < @depths.size

  @firm is some(firm) and firm[column][row]
}

pub fn Chart.grade(self, column: Int, row: Int) -> Grade {
  match @label(column, row) {
    :stable if @firm is none => :stable
    :stable => if @is_firm(column, row) { :firm } else { :marginal }
    :unclear => :unclear
    :unstable => :unstable
  }
}

// The grades that a legend names.
pub fn Chart.grades(self) -> List<Grade> {
  if @firm is none { return [:stable, :unclear, :unstable] }
  [:firm, :marginal, :unclear, :unstable]
}

pub fn Chart.has(self, cell: Cell) -> Bool {
  0 <= cell.column < @speeds.size and 0 <= cell.row < @depths.size
}

pub fn Chart.setting(self, cell: Cell) -> Setting {
  require @has(cell)

  Setting { rpm: @speeds[cell.column], depth: @depths[cell.row] }
}

pub fn Chart.is_on_edge(self, cell: Cell) -> Bool {
  not (0 < cell.column < @speeds.size - 1 and 0 < cell.row < @depths.size - 1)
}

pub fn Chart.count(self, grade: Grade) -> Int {
  firm = @firm.map(columns => columns.sum(column => column.count(is_firm => is_firm))) else 0
  match grade {
    :firm => firm
    :stable | :marginal => @labels.count(:stable) - firm
    :unclear => @labels.count(:unclear)
    :unstable => @labels.count(:unstable)
  }
}

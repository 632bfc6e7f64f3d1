// Makes labeled charts: it runs the simulation that the user chose, and vets what that finds.
import ./chart { Chart }
import ./firmness
import ./job { Job, Millimeters, Rpm, max_covered_side }
import ./model
import ./plain
import ./span
import ./survey
import ./vetting

// A chart finds a label where the simulations put it.
proof fn cells_are_in_place(chart: Chart, job: Job) {
  require every cell in 0..chart.labels.size {
    chart.labels.get(cell) == vetting.label(job, model.setting_at(chart.speeds, chart.depths, cell))
  }

  claim chart.has_labels_of(job)
}

// A chart of any speeds and depths, which needn't be the job's own.
pub fn chart_of(job: Job, speeds: [Rpm], depths: [Millimeters], is_plain: Bool) -> Chart {
  proved require speeds.size <= max_covered_side, depths.size <= max_covered_side

  claim result.speeds == speeds and result.depths == depths and result.has_labels_of(job)
  claim result.firm is none

  simulated = if is_plain {
    plain.label_all(job, speeds, depths)
  } else {
    survey.label_all(job, speeds, depths)
  }

  chart = Chart { speeds, depths, labels: vetting.vet_all(job, speeds, depths, simulated) }
  proof cells_are_in_place(chart, job)
  chart
}

// The job's own chart. With a tolerance, that's cut out of a wider one that covers its spans.
pub fn make_chart(job: Job, is_plain: Bool) -> Chart {
  claim result.is_map_of(job) and result.is_in_order()

  tolerance =
    job.tolerance else return chart_of(job, job.speeds_rpm.list(), job.depths_mm.list(), is_plain)

  speeds = span.speed_cover(job.speeds_rpm, tolerance).speeds(job.speeds_rpm)
  depths = span.depth_cover(job.depths_mm, tolerance).depths(job.depths_mm)
  firmness.job_chart(job, tolerance, chart_of(job, speeds, depths, is_plain))
}

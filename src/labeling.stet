// Gives cuts their labels: it runs the simulation that the user chose, and vets what that finds.
import ./chart { Chart, cells_are_in_place }
import ./job { Job, Millimeters, Rpm, max_covered_side }
import ./labels { Labels }
import ./plain
import ./survey
import ./vetting

pub fn label_all(job: Job, speeds: [Rpm], depths: [Millimeters], is_plain: Bool) -> Labels {
  proved require speeds.size <= max_covered_side, depths.size <= max_covered_side

  simulated = if is_plain {
    plain.label_all(job, speeds, depths)
  } else {
    survey.label_all(job, speeds, depths)
  }

  vetting.vet_all(job, speeds, depths, simulated)
}

// A chart of any speeds and depths, which needn't be the job's own.
pub fn chart_of(job: Job, speeds: [Rpm], depths: [Millimeters], is_plain: Bool) -> Chart {
  proved require speeds.size <= max_covered_side, depths.size <= max_covered_side

  claim result.speeds == speeds and result.depths == depths and result.has_labels_of(job)

  chart = Chart { speeds, depths, labels: label_all(job, speeds, depths, is_plain) }
  proof cells_are_in_place(chart, job)
  chart
}

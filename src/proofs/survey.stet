// The terms that the proofs in survey.stet use.
part of survey

spec fn Grid.is_one_band(self, first: Int, end: Int) -> Bool {
  0 <= first < end <= @speeds.size * @depths.size and every cell in first..end {
    mechanics.speed_band(model.setting_at(@speeds, @depths, cell).rpm)
      == mechanics.speed_band(model.setting_at(@speeds, @depths, first).rpm)
  }
}

// These divide the cells `0..end` into runs that are each in one band.
spec fn Grid.are_bounds(self, bounds: [Int], end: Int) -> Bool {
  bounds.first() == 0
    and bounds.last() == end
    and every i in 1..bounds.size { @is_one_band(bounds[i - 1], bounds[i]) }
}

spec fn Grid.has_sweep(self, job: Job, cell: Int, sweep: Sweep) -> Bool {
  0 <= cell < @speeds.size * @depths.size
    and identical(sweep, model.sweep_at(job, model.setting_at(@speeds, @depths, cell).rpm))
}

// The label that a cell should get.
spec fn Grid.label(self, job: Job, cell: Int) -> Label? {
  opaque
  if not (0 <= cell < @speeds.size * @depths.size) { return none }
  model.label(job, model.setting_at(@speeds, @depths, cell))
}

// The most passes that the lane's cut can still take.
spec fn Trial.passes_to_go(self, sweep: Sweep, batch: Batch, lane: Lane) -> Int {
  @watch.windows_left() * sweep.pace.passes_per_window + batch.passes_left[lane]
}

// Every pass brings the first busy lane nearer to its label.
spec fn Task.passes_to_go(self) -> Int {
  opaque

  claim result >= 0

  if @idle == u32.max_value() { return 0 }
  lane = Lane((~@idle).trailing_zeros())
  @trials[lane].passes_to_go(@sweep, @batch, lane)
}

spec fn is_from_part(labels: Labels, cell: Int, bounds: [Int], parts: [Labels]) -> Bool {
  0 <= cell < labels.size and any i in 0..min(parts.size, bounds.size) {
    0 <= cell - bounds[i] < parts[i].size and labels.get(cell) == parts[i].get(cell - bounds[i])
  }
}

// The plain simulation keeps both axes' modes in one list, and the model has a list for each. These
// lemmas go from one to the other.
part of plain

proof fn along_stepped(axis: Axis, before: [Vibration], after: [Vibration], force: F32) {
  require after.size == before.size
  require every i, vibration in before {
    after[i].axis == vibration.axis
      and if vibration.axis == axis {
        identical(after[i].as_model(), vibration.as_model().stepped(force))
      }
  }

  claim identical(along(axis, after), model.stepped(along(axis, before), force))

  if before.size > 0 {
    along_stepped(axis, before[..before.size - 1], after[..after.size - 1], force)
  }
}

proof fn along_coasted(axis: Axis, before: [Vibration], after: [Vibration]) {
  require after.size == before.size
  require every i, vibration in before {
    after[i].axis == vibration.axis
      and identical(after[i].as_model(), vibration.as_model().coasted())
  }

  claim identical(along(axis, after), model.coasted(along(axis, before)))

  if before.size > 0 {
    along_coasted(axis, before[..before.size - 1], after[..after.size - 1])
  }
}

proof fn along_tapped(
  job: Job,
  sweep: Sweep,
  setting: Setting,
  axis: Axis,
  modes: [Mode],
  vibrations: [Vibration],
) {
  require vibrations.size == modes.size
  require every i, mode in modes {
    vibrations[i].axis == mode.axis
      and identical(vibrations[i].as_model(), model.tapped(job, sweep, setting, mode))
  }

  claim identical(along(axis, vibrations), model.tapped_along(job, sweep, setting, axis, modes))

  if modes.size > 0 {
    spec last = modes.size - 1
    along_tapped(job, sweep, setting, axis, modes[..last], vibrations[..last])
  }
}

proof fn settings_are_in_cell_order(speeds: [Rpm], depths: [Millimeters]) {
  spec settings = speeds.flat_map(rpm => depths.map(depth => Setting { rpm, depth }))
  claim settings.size == speeds.size * depths.size
  claim every cell in 0..speeds.size * depths.size {
    settings[cell] == model.setting_at(speeds, depths, cell)
  }

  if speeds.size > 0 {
    spec last = speeds.size - 1
    settings_are_in_cell_order(speeds[..last], depths)
  }
}

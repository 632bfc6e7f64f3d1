// How to read one lane out of a batch's rows, as the model's values, and what each stage of a step
// does to every lane.
part of batch

spec fn ModeRow.lane(self, k: RowLane) -> Vibration {
  coast = Coast {
    position_from_position: @position_from_position[k],
    position_from_motion: @position_from_motion[k],
    motion_from_position: @motion_from_position[k],
    motion_from_motion: @motion_from_motion[k],
  }

  Vibration {
    oscillator: Oscillator { push: @push[k], pull: @pull[k], drag: @drag[k], coast },
    position: @position[k],
    motion: @motion[k],
  }
}

spec fn ModeRow.held_lane(self, k: RowLane, position: Row) -> Vibration {
  Vibration { ..@lane(k), position: position[k] }
}

spec fn lane_modes(modes: [ModeRows], row: RowIndex, k: RowLane) -> List<Vibration> {
  modes.map(mode => mode[row].lane(k))
}

// The same as `lane_modes`, while the first modes' positions are in `held`.
spec fn held_modes(modes: [ModeRows], row: RowIndex, k: RowLane, held: [Row]) -> List<Vibration> {
  range_list(0, modes.size).map(i => {
    if i < held.size { modes[i][row].held_lane(k, held[i]) } else { modes[i][row].lane(k) }
  })
}

spec fn lane_surface(surface: [[Row; rows]], row: RowIndex, k: RowLane) -> List<F32> {
  surface.map(at => at[row][k])
}

spec fn keeps_other_row(before: [ModeRows], after: [ModeRows], row: RowIndex) -> Bool {
  after.size == before.size and every i, mode in after {
    every other in 0..rows {
      if other != row { identical(mode[other], before[i][other]) }
    }
  }
}

// A row's first `count` modes have taken a step, with their positions held, and nothing else has
// changed.
spec fn has_stepped_held(
  before: [ModeRows],
  after: [ModeRows],
  row: RowIndex,
  held_before: [Row],
  held: [Row],
  force: Row,
  count: Int,
) -> Bool {
  keeps_other_row(before, after, row)
    and 0 <= count <= held.size <= after.size
    and held_before.size == held.size
    and (every i in count..after.size { identical(after[i], before[i]) })
    and (every i in count..held.size { identical(held[i], held_before[i]) })
    and every i in 0..count, k in 0..row_lanes {
      identical(
        after[i][row].held_lane(k, held[i]),
        before[i][row].held_lane(k, held_before[i]).stepped(force[k]),
      )
    }
}

// `total` is the sum of the first `count` modes' positions, once they have taken a step.
spec fn is_held_sum(
  total: Row,
  modes: [ModeRows],
  row: RowIndex,
  held: [Row],
  force: Row,
  count: Int,
) -> Bool {
  every k in 0..row_lanes {
    identical(
      total[k],
      model.add_positions(-0.0, model.stepped(held_modes(modes, row, k, held), force[k]), count),
    )
  }
}

spec fn has_stepped(before: ModeRows, after: ModeRows, forces: [Row; rows]) -> Bool {
  every row in 0..rows, k in 0..row_lanes {
    identical(after[row].lane(k), before[row].lane(k).stepped(forces[row][k]))
  }
}

// `totals` is `start` plus the first `count` modes' positions, once they have taken a step.
spec fn is_rest_sum(
  totals: [Row; rows],
  start: [Row; rows],
  modes: [ModeRows],
  forces: [Row; rows],
  count: Int,
) -> Bool {
  every row in 0..rows, k in 0..row_lanes {
    identical(
      totals[row][k],
      model.add_positions(
        start[row][k],
        model.stepped(lane_modes(modes, row, k), forces[row][k]),
        count,
      ),
    )
  }
}

// All that one tooth changes, in every lane.
spec data Teeth {
  surface: [Row; rows],
  force_x: [Row; rows],
  force_y: [Row; rows],
  squares: [Row; rows],
}

spec fn load_at(
  force_x: [Row; rows],
  force_y: [Row; rows],
  squares: [Row; rows],
  row: RowIndex,
  k: RowLane,
) -> model.Load {
  model.Load { force_x: force_x[row][k], force_y: force_y[row][k], squares: squares[row][k] }
}

spec fn Teeth.lane(self, row: RowIndex, k: RowLane) -> model.Bite {
  model.Bite { surface: @surface[row][k], load: load_at(@force_x, @force_y, @squares, row, k) }
}

// The tooth has cut in the lanes that come before lane `next_k` of row `next_row`, and in no
// others.
spec fn has_bitten(
  contact: Contact,
  x: [Row; rows],
  y: [Row; rows],
  before: Teeth,
  after: Teeth,
  next_row: Int,
  next_k: Int,
) -> Bool {
  every row in 0..rows, k in 0..row_lanes {
    identical(
      after.lane(row, k),
      if row < next_row or (row == next_row and k < next_k) {
        model.bite(contact, x[row][k], y[row][k], before.surface[row][k], before.lane(row, k).load)
      } else {
        before.lane(row, k)
      },
    )
  }
}

// All that the teeth change in a step.
spec data Work {
  surfaces: List<[Row; rows]>,
  force_x: [Row; rows],
  force_y: [Row; rows],
  squares: [Row; rows],
}

spec fn Work.lane(self, row: RowIndex, k: RowLane) -> model.Bites {
  model.Bites {
    surface: lane_surface(@surfaces, row, k),
    load: load_at(@force_x, @force_y, @squares, row, k),
  }
}

spec fn Work.at(self, at: Int) -> Teeth {
  require 0 <= at < @surfaces.size

  Teeth { surface: @surfaces[at], force_x: @force_x, force_y: @force_y, squares: @squares }
}

// What a lane will have once the tooth at `at`, and those ahead of it, have cut.
spec fn Work.finished(
  self,
  contacts: [Contact],
  spacing: Count,
  at: Int,
  x: [Row; rows],
  y: [Row; rows],
  row: RowIndex,
  k: RowLane,
) -> model.Bites {
  now = @lane(row, k)
  model.bites(contacts, spacing, x[row][k], y[row][k], at, now.surface, now.load)
}

// One tooth's cut takes each lane a tooth further through `model.bites`.
proof fn tooth_cuts_on(
  contacts: [Contact],
  spacing: Count,
  at: Int,
  x: [Row; rows],
  y: [Row; rows],
  before: Work,
  after: Work,
) {
  require 0 <= at < contacts.size,
    before.surfaces.size == contacts.size,
    after.surfaces.size == contacts.size
  require every other in 0..contacts.size {
    if other != at { identical(after.surfaces[other], before.surfaces[other]) }
  }

  require has_bitten(contacts[at], x, y, before.at(at), after.at(at), rows, 0)
  claim every row in 0..rows, k in 0..row_lanes {
    identical(
      after.finished(contacts, spacing, at + spacing, x, y, row, k),
      before.finished(contacts, spacing, at, x, y, row, k),
    )
  }
}

// The held modes of the first `count` rows have taken a step, and `totals` has their positions'
// sums.
spec fn has_stepped_rows<n>(
  before: [ModeRows],
  after: [ModeRows],
  held_before: [[Row; n]; rows],
  held: [[Row; n]; rows],
  forces: [Row; rows],
  totals: [Row; rows],
  count: Int,
) -> Bool {
  after.size == before.size
    and n <= after.size
    and (every i in n..after.size { identical(after[i], before[i]) })
    and every row in 0..rows {
      if row < count {
        is_held_sum(totals[row], before, row, held_before[row], forces[row], n)
          and every i in 0..n, k in 0..row_lanes {
            identical(
              after[i][row].held_lane(k, held[row][i]),
              before[i][row].held_lane(k, held_before[row][i]).stepped(forces[row][k]),
            )
          }
      } else {
        identical(held[row], held_before[row])
          and every i in 0..after.size { identical(after[i][row], before[i][row]) }
      }
    }
}

// All of an axis's modes have taken a step, and `totals` is the cutter's displacement along it.
spec fn has_axis_stepped<n>(
  before: [ModeRows],
  after: [ModeRows],
  held_before: [[Row; n]; rows],
  held: [[Row; n]; rows],
  forces: [Row; rows],
  totals: [Row; rows],
) -> Bool {
  every row in 0..rows, k in 0..row_lanes {
    moved = model.stepped(held_modes(before, row, k, held_before[row]), forces[row][k])
    identical(held_modes(after, row, k, held[row]), moved)
      and identical(totals[row][k], model.displacement(moved))
  }
}

// Moving the held modes and then the rest is the same as moving them all, and so is the sum.
proof fn rest_completes_step<n>(
  before: [ModeRows],
  midway: [ModeRows],
  after: [ModeRows],
  held_before: [[Row; n]; rows],
  held: [[Row; n]; rows],
  forces: [Row; rows],
  part: [Row; rows],
  totals: [Row; rows],
) {
  require has_stepped_rows(before, midway, held_before, held, forces, part, rows),
    after.size == midway.size
  require every i in 0..n { identical(after[i], midway[i]) }
  require every i in n..after.size { has_stepped(midway[i], after[i], forces) }
  require is_rest_sum(totals, part, midway[n..], forces, midway.size - n)
  claim has_axis_stepped(before, after, held_before, held, forces, totals)

  prove every row in 0..rows, k in 0..row_lanes {
    identical(
      held_modes(after, row, k, held[row]),
      model.stepped(held_modes(before, row, k, held_before[row]), forces[row][k]),
    )
  }

  prove every row in 0..rows, k in 0..row_lanes {
    identical(
      totals[row][k],
      model.displacement(
        model.stepped(held_modes(before, row, k, held_before[row]), forces[row][k])
      ),
    )
  } by {
    spec moved = model.stepped(held_modes(before, row, k, held_before[row]), forces[row][k])
    spec rest = model.stepped(lane_modes(midway[n..], row, k), forces[row][k])
    model.add_positions_splits(-0.0, moved, rest, n, rest.size)
  }
}

// The parts of a batch that hold its cuts.
spec data Rows { x_modes: List<ModeRows>, y_modes: List<ModeRows>, surfaces: List<[Row; rows]> }

spec fn Rows.lane(self, row: RowIndex, k: RowLane) -> model.Cut {
  model.Cut {
    x: lane_modes(@x_modes, row, k),
    y: lane_modes(@y_modes, row, k),
    surface: lane_surface(@surfaces, row, k),
  }
}

spec fn Rows.held_lane(self, row: RowIndex, k: RowLane, x_held: [Row], y_held: [Row]) -> model.Cut {
  model.Cut {
    x: held_modes(@x_modes, row, k, x_held),
    y: held_modes(@y_modes, row, k, y_held),
    surface: lane_surface(@surfaces, row, k),
  }
}

// The first `count` rows' positions are in `held`, and their sums are in `totals`.
spec fn is_holding<n>(
  modes: [ModeRows],
  held: [[Row; n]; rows],
  totals: [Row; rows],
  count: Int,
) -> Bool {
  every row in 0..min(count, rows), k in 0..row_lanes {
    identical(held_modes(modes, row, k, held[row]), lane_modes(modes, row, k))
      and identical(totals[row][k], model.displacement(lane_modes(modes, row, k)))
  }
}

// The first `count` rows' positions are back in memory, and the other rows are as they were.
spec fn has_released<n>(
  before: [ModeRows],
  after: [ModeRows],
  held: [[Row; n]; rows],
  count: Int,
) -> Bool {
  after.size == before.size and every row in 0..rows, k in 0..row_lanes {
    identical(
      if row < count { lane_modes(after, row, k) } else { held_modes(after, row, k, held[row]) },
      held_modes(before, row, k, held[row]),
    )
  }
}

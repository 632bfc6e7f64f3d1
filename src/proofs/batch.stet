// How to read one lane out of a batch's rows, as the model's values, and what each stage of a step
// does to every lane.
part of batch

spec fn ModeRow.lane(self, k: RowLane) -> Vibration {
  coast = Coast {
    position_from_position: @position_from_position[k],
    position_from_motion: @position_from_motion[k],
    motion_from_position: @motion_from_position[k],
    motion_from_motion: @motion_from_motion[k],
  }

  Vibration {
    oscillator: Oscillator { push: @push[k], pull: @pull[k], drag: @drag[k], coast },
    position: @position[k],
    motion: @motion[k],
  }
}

spec fn ModeRow.held_lane(self, k: RowLane, position: Row) -> Vibration {
  Vibration { ..@lane(k), position: position[k] }
}

spec fn lane_modes(modes: [ModeRows], row: RowIndex, k: RowLane) -> List<Vibration> {
  modes.map(mode => mode[row].lane(k))
}

// The same as `lane_modes`, while the first modes' positions are in `held`.
spec fn held_modes(modes: [ModeRows], row: RowIndex, k: RowLane, held: [Row]) -> List<Vibration> {
  range_list(0, modes.size).map(i => {
    if i < held.size { modes[i][row].held_lane(k, held[i]) } else { modes[i][row].lane(k) }
  })
}

spec fn lane_surface(surface: [[Row; rows]], row: RowIndex, k: RowLane) -> List<F32> {
  surface.map(at => at[row][k])
}

spec fn keeps_other_row(before: [ModeRows], after: [ModeRows], row: RowIndex) -> Bool {
  after.size == before.size and every i, mode in after {
    every other in 0..rows {
      if other != row { identical(mode[other], before[i][other]) }
    }
  }
}

// A row's first `count` modes have taken a step, with their positions held, and nothing else has
// changed.
spec fn has_stepped_held(
  before: [ModeRows],
  after: [ModeRows],
  row: RowIndex,
  held_before: [Row],
  held: [Row],
  force: Row,
  count: Int,
) -> Bool {
  keeps_other_row(before, after, row)
    and 0 <= count <= held.size <= after.size
    and held_before.size == held.size
    and (every i in count..after.size { identical(after[i], before[i]) })
    and (every i in count..held.size { identical(held[i], held_before[i]) })
    and every i in 0..count {
      every k in 0..row_lanes {
        identical(
          after[i][row].held_lane(k, held[i]),
          before[i][row].held_lane(k, held_before[i]).stepped(force[k]),
        )
      }
    }
}

// `total` is the sum of the first `count` modes' positions, once they have taken a step.
spec fn is_held_sum(
  total: Row,
  modes: [ModeRows],
  row: RowIndex,
  held: [Row],
  force: Row,
  count: Int,
) -> Bool {
  every k in 0..row_lanes {
    identical(
      total[k],
      model.add_positions(-0.0, model.stepped(held_modes(modes, row, k, held), force[k]), count),
    )
  }
}

spec fn has_stepped(before: ModeRows, after: ModeRows, forces: [Row; rows]) -> Bool {
  every row in 0..rows {
    every k in 0..row_lanes {
      identical(after[row].lane(k), before[row].lane(k).stepped(forces[row][k]))
    }
  }
}

// `totals` is `start` plus the first `count` modes' positions, once they have taken a step.
spec fn is_rest_sum(
  totals: [Row; rows],
  start: [Row; rows],
  modes: [ModeRows],
  forces: [Row; rows],
  count: Int,
) -> Bool {
  every row in 0..rows {
    every k in 0..row_lanes {
      identical(
        totals[row][k],
        model.add_positions(
          start[row][k],
          model.stepped(lane_modes(modes, row, k), forces[row][k]),
          count,
        ),
      )
    }
  }
}

spec data Teeth {
  surface: [Row; rows],
  force_x: [Row; rows],
  force_y: [Row; rows],
  squares: [Row; rows],
}

spec fn load_at(
  force_x: [Row; rows],
  force_y: [Row; rows],
  squares: [Row; rows],
  row: RowIndex,
  k: RowLane,
) -> model.Load {
  model.Load { force_x: force_x[row][k], force_y: force_y[row][k], squares: squares[row][k] }
}

spec fn Teeth.lane(self, row: RowIndex, k: RowLane) -> model.Bite {
  model.Bite { surface: @surface[row][k], load: load_at(@force_x, @force_y, @squares, row, k) }
}

// The tooth has cut in the lanes that come before lane `next_k` of row `next_row`, and in no
// others.
spec fn has_bitten(
  contact: Contact,
  x: [Row; rows],
  y: [Row; rows],
  before: Teeth,
  after: Teeth,
  next_row: Int,
  next_k: Int,
) -> Bool {
  every row in 0..rows {
    every k in 0..row_lanes {
      identical(
        after.lane(row, k),
        if row < next_row or (row == next_row and k < next_k) {
          model.bite(
            contact,
            x[row][k],
            y[row][k],
            before.surface[row][k],
            before.lane(row, k).load,
          )
        } else {
          before.lane(row, k)
        },
      )
    }
  }
}

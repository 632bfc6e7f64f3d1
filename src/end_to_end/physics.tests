// Which cuts the command calls stable, on machines whose chatter is hard to judge.
import server/scenarios
import ../job { Job }
import ../main { report_of }
import ../samples

test "a slow cut that's three times too deep isn't stable or recommended" with scenarios {
  var machine = samples.slender()
  machine.depths_mm = job.Depths { from: 10.2, to: 10.2, step: 0.2 }
  expect report_of(machine, "-n 3") == """
          mm
      10.200 |?
              +
         rpm  780

    . 0 stable   ? 1 unclear   # 0 unstable

    No setting is stable, has only stable neighbors and needs at most 7.5 kW.

    """
}

test "at a low speed, only the cuts that go quiet although they chatter are unclear"
    with scenarios {
  var machine = samples.slender()
  machine.depths_mm = job.Depths { from: 1, to: 14.8, step: 4.6 }
  expect report_of(machine, "-n 3") == """
          mm
      14.800 |#
      10.200 |?
       5.600 |?
       1.000 |.
              +
         rpm  780

    . 1 stable   ? 2 unclear   # 1 unstable

    No setting is stable, has only stable neighbors and needs at most 7.5 kW.

    """
}

test "light cuts with a slender tool stay stable, and are recommended" with scenarios {
  var machine = samples.slender()
  machine.speeds_rpm = job.Speeds { from: 770, to: 790, step: 10 }
  machine.depths_mm = job.Depths { from: 0.5, to: 1.5, step: 0.5 }
  expect report_of(machine, "-n 3") == """
          mm
       1.500 |...
       1.000 |...
       0.500 |...
              +--
         rpm  770

    . 9 stable   ? 0 unclear   # 0 unstable

    The fastest settings that have only stable neighbors and need at most 7.5 kW:
       rpm  depth mm  feed mm/min  cm3/min     kW
    1  790     1.500         79.0     0.30  0.009  edge
    2  780     1.500         78.0     0.29  0.009  edge
    3  770     1.500         77.0     0.29  0.009  edge
    edge: on the chart's edge, so chatter could start just beyond it

    """
}

// A soft 8 mm tool in a hard metal.
fn one_toothed_tool() -> Job {
  var machine = samples.slender()
  machine.spindle.modes = [
    job.Mode { axis: :x, frequency_hz: 2314.0, damping_ratio: 0.061, stiffness_n_per_um: 1.4 },
    job.Mode { axis: :y, frequency_hz: 2335.0, damping_ratio: 0.055, stiffness_n_per_um: 1.4 },
  ]

  machine.cutter = job.Cutter { teeth: 1, diameter_mm: 8 }
  machine.material = job.Material { tangential_n_per_mm2: 2000, radial_n_per_mm2: 355 }
  machine.cut.width_mm = 2
  machine
}

test "a slow cut that chatters lightly isn't stable" with scenarios {
  var machine = one_toothed_tool()
  machine.speeds_rpm = job.Speeds { from: 2060, to: 2060, step: 10 }
  machine.depths_mm = job.Depths { from: 0.5, to: 2.92, step: 2.42 }
  expect report_of(machine, "-n 3") == """
          mm
       2.920 |?
       0.500 |.
              +
         rpm  2060

    . 1 stable   ? 1 unclear   # 0 unstable

    No setting is stable, has only stable neighbors and needs at most 7.5 kW.

    """
}

test "a slow cut with one tooth that's 40% too deep isn't stable" with scenarios {
  var machine = one_toothed_tool()
  machine.speeds_rpm = job.Speeds { from: 1500, to: 1500, step: 10 }
  machine.depths_mm = job.Depths { from: 3.94, to: 3.94, step: 0.02 }
  expect report_of(machine, "-n 3") == """
          mm
       3.940 |?
              +
         rpm  1500

    . 0 stable   ? 1 unclear   # 0 unstable

    No setting is stable, has only stable neighbors and needs at most 7.5 kW.

    """
}

// At 792 rpm, this tool's vibration shrinks by over e^60 before its one tooth comes around.
fn fast_fading_tool() -> Job {
  var machine = samples.slender()
  machine.spindle.modes = [
    job.Mode { axis: :x, frequency_hz: 3152.0, damping_ratio: 0.041, stiffness_n_per_um: 1.75 },
    job.Mode { axis: :y, frequency_hz: 3257.0, damping_ratio: 0.048, stiffness_n_per_um: 1.75 },
  ]

  machine.cutter = job.Cutter { teeth: 1, diameter_mm: 12 }
  machine.material = job.Material { tangential_n_per_mm2: 2000, radial_n_per_mm2: 350 }
  machine.cut.width_mm = 6
  machine
}

test "a slow cut isn't stable if even 64-bit floats would hide its chatter" with scenarios {
  var machine = fast_fading_tool()
  machine.speeds_rpm = job.Speeds { from: 792, to: 792, step: 6 }
  machine.depths_mm = job.Depths { from: 2.6, to: 2.6, step: 0.05 }
  expect report_of(machine, "-n 3") == """
          mm
       2.600 |?
              +
         rpm  792

    . 0 stable   ? 1 unclear   # 0 unstable

    No setting is stable, has only stable neighbors and needs at most 7.5 kW.

    """
}

// A 4 mm tool in a hard metal, cutting a tenth of its width.
fn small_tool() -> Job {
  var machine = samples.slender()
  machine.spindle.modes = [
    job.Mode { axis: :x, frequency_hz: 4385.0, damping_ratio: 0.059, stiffness_n_per_um: 1.26 },
    job.Mode { axis: :y, frequency_hz: 4380.0, damping_ratio: 0.054, stiffness_n_per_um: 1.26 },
  ]

  machine.cutter = job.Cutter { teeth: 2, diameter_mm: 4 }
  machine.material = job.Material { tangential_n_per_mm2: 2000, radial_n_per_mm2: 600 }
  machine.cut.width_mm = 0.4
  machine
}

test "a slow, narrow cut with a 4 mm tool is only stable where it's light" with scenarios {
  var machine = small_tool()
  machine.speeds_rpm = job.Speeds { from: 1740, to: 1740, step: 20 }
  machine.depths_mm = job.Depths { from: 0.4, to: 2.2, step: 1.8 }
  expect report_of(machine, "-n 3") == """
          mm
       2.200 |?
       0.400 |.
              +
         rpm  1740

    . 1 stable   ? 1 unclear   # 0 unstable

    No setting is stable, has only stable neighbors and needs at most 7.5 kW.

    """
}

test "a robot's smooth cuts are all stable" with scenarios {
  set_time_limit(120s)
  expect report_of(samples.robot(), "-n 3") == """
          mm
       5.000 |.............
       4.500 |.............
       4.000 |.............
       3.500 |.............
       3.000 |.............
       2.500 |.............
       2.000 |.............
       1.500 |.............
       1.000 |.............
       0.500 |.............
              +---------+--
         rpm  18000     23000

    . 130 stable   ? 0 unclear   # 0 unstable

    The fastest settings that have only stable neighbors and need at most 7.5 kW:
         rpm  depth mm  feed mm/min  cm3/min     kW
    1  24000     5.000       9600.0   240.00  3.200  edge
    2  23500     5.000       9400.0   235.00  3.133  edge
    3  23000     5.000       9200.0   230.00  3.067  edge
    edge: on the chart's edge, so chatter could start just beyond it

    """
}

// Eight teeth in a slot, with two modes that matter and a dozen that hardly move.
fn tool_with_rigid_modes() -> Job {
  var modes: job.Modes = [
    job.Mode { axis: :y, frequency_hz: 1062.7, damping_ratio: 0.047, stiffness_n_per_um: 58.78 },
    job.Mode { axis: :y, frequency_hz: 1234.1, damping_ratio: 0.054, stiffness_n_per_um: 2.98 },
  ]

  for i in 0..12 {
    (axis, frequency_hz) = (job.Axis.all[i % 2], F64(1000 + 10 * i))
    modes.push(job.Mode { axis, frequency_hz, damping_ratio: 0.047, stiffness_n_per_um: 1e6 })
  }

  Job {
    spindle: job.Spindle { power_limit_kw: 30, modes },
    cutter: job.Cutter { teeth: 8, diameter_mm: 12 },
    material: job.Material { tangential_n_per_mm2: 2500, radial_n_per_mm2: 600 },
    cut: job.Cut { milling: :down, width_mm: 12, feed_per_tooth_mm: 0.1 },
    speeds_rpm: job.Speeds { from: 8000, to: 8100, step: 50 },
    depths_mm: job.Depths { from: 0.2, to: 0.6, step: 0.2 },
  }
}

test "a dozen modes that are as good as rigid cost a tool none of its list" with scenarios {
  set_time_limit(120s)
  expect report_of(tool_with_rigid_modes(), "-n 2") == """
          mm
       0.600 |...
       0.400 |...
       0.200 |...
              +--
         rpm  8000

    . 9 stable   ? 0 unclear   # 0 unstable

    The fastest settings that have only stable neighbors and need at most 30 kW:
        rpm  depth mm  feed mm/min  cm3/min     kW
    1  8100     0.600       6480.0    46.66  1.944  edge
    2  8050     0.600       6440.0    46.37  1.932  edge
    edge: on the chart's edge, so chatter could start just beyond it

    """
}

// One slow, lightly damped mode, under six teeth.
fn ringing_fixture() -> Job {
  mode = job.Mode { axis: :x, frequency_hz: 25.0, damping_ratio: 0.005, stiffness_n_per_um: 2.0 }
  var machine = samples.robot()
  machine.spindle.modes = [mode]
  machine.cutter = job.Cutter { teeth: 6, diameter_mm: 20 }
  machine.cut.width_mm = 10
  machine
}

test "a cut that's 11% too deep for a slow, lightly damped mode isn't listed" with scenarios {
  set_time_limit(120s)
  var machine = ringing_fixture()
  machine.speeds_rpm = job.Speeds { from: 10_000, to: 14_000, step: 250 }
  machine.depths_mm = job.Depths { from: 0.99, to: 0.99, step: 0.1 }
  expect report_of(machine, "-n 3") == """
          mm
       0.990 |#############????
              +---------+------
         rpm  10000     12500

    . 0 stable   ? 4 unclear   # 13 unstable

    No setting is stable, has only stable neighbors and needs at most 7.5 kW.

    """
}

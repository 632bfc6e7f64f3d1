// The passes that the command lists with `--stock`.
import server/scenarios
import ../job { Job }
import ../main { report_of }
import ../samples

test "25 mm takes three passes at 10 mm, rounded up" with scenarios {
  set_time_limit(120s)
  var machine = samples.example()
  machine.speeds_rpm = job.Speeds { from: 15000, to: 16000, step: 100 }
  machine.depths_mm = job.Depths { from: 1, to: 10, step: 1 }
  expect report_of(machine, "--stock 25 -n 3") == """
          mm
      10.000 |..........#
       9.000 |...........
       8.000 |...........
       7.000 |...........
       6.000 |...........
       5.000 |...........
       4.000 |...........
       3.000 |...........
       2.000 |...........
       1.000 |...........
              +---------+
         rpm  15000     16000

    . 109 stable   ? 0 unclear   # 1 unstable

    The fastest settings that have only stable neighbors and need at most 7.5 kW:
         rpm  depth mm  feed mm/min  cm3/min     kW  passes  pass mm
    1  15600    10.000       5616.0   561.60  7.488       3    8.334  edge
    2  15500    10.000       5580.0   558.00  7.440       3    8.334  edge
    3  15400    10.000       5544.0   554.40  7.392       3    8.334  edge
    edge: on the chart's edge, so chatter could start just beyond it

    """
}

test "stock that's shallower than a row takes one pass" with scenarios {
  set_time_limit(120s)
  var machine = samples.example()
  machine.speeds_rpm = job.Speeds { from: 15000, to: 16000, step: 100 }
  machine.depths_mm = job.Depths { from: 1, to: 10, step: 1 }
  expect report_of(machine, "--stock 4.25 -n 2") == """
          mm
      10.000 |..........#
       9.000 |...........
       8.000 |...........
       7.000 |...........
       6.000 |...........
       5.000 |...........
       4.000 |...........
       3.000 |...........
       2.000 |...........
       1.000 |...........
              +---------+
         rpm  15000     16000

    . 109 stable   ? 0 unclear   # 1 unstable

    The fastest settings that have only stable neighbors and need at most 7.5 kW:
         rpm  depth mm  feed mm/min  cm3/min     kW  passes  pass mm
    1  15600    10.000       5616.0   561.60  7.488       1    4.250  edge
    2  15500    10.000       5580.0   558.00  7.440       1    4.250  edge
    edge: on the chart's edge, so chatter could start just beyond it

    """
}

test "each row has its own passes, before its edge mark" with scenarios {
  set_time_limit(120s)
  var machine = samples.example()
  machine.speeds_rpm = job.Speeds { from: 15200, to: 15600, step: 200 }
  machine.depths_mm = job.Depths { from: 4, to: 8, step: 0.5 }
  expect report_of(machine, "--stock 16 -n 5") == """
          mm
       8.000 |...
       7.500 |...
       7.000 |...
       6.500 |...
       6.000 |...
       5.500 |...
       5.000 |...
       4.500 |...
       4.000 |...
              +--
         rpm  15200

    . 27 stable   ? 0 unclear   # 0 unstable

    The fastest settings that have only stable neighbors and need at most 7.5 kW:
         rpm  depth mm  feed mm/min  cm3/min     kW  passes  pass mm
    1  15600     8.000       5616.0   449.28  5.990       2    8.000  edge
    2  15400     8.000       5544.0   443.52  5.914       2    8.000  edge
    3  15200     8.000       5472.0   437.76  5.837       2    8.000  edge
    4  15600     7.500       5616.0   421.20  5.616       3    5.334  edge
    5  15400     7.500       5544.0   415.80  5.544       3    5.334
    edge: on the chart's edge, so chatter could start just beyond it

    """
}

test "a row that needs more than 99 passes stays on the list" with scenarios {
  set_time_limit(120s)
  var machine = samples.example()
  machine.speeds_rpm = job.Speeds { from: 15000, to: 15200, step: 100 }
  machine.depths_mm = job.Depths { from: 0.7, to: 1, step: 0.1 }
  expect report_of(machine, "--stock 99 -n 5") == """
          mm
       1.000 |...
       0.900 |...
       0.800 |...
       0.700 |...
              +--
         rpm  15000

    . 12 stable   ? 0 unclear   # 0 unstable

    The fastest settings that have only stable neighbors and need at most 7.5 kW:
         rpm  depth mm  feed mm/min  cm3/min     kW  passes  pass mm
    1  15200     1.000       5472.0    54.72  0.730      99    1.000  edge
    2  15100     1.000       5436.0    54.36  0.725      99    1.000  edge
    3  15000     1.000       5400.0    54.00  0.720      99    1.000  edge
    4  15200     0.900       5472.0    49.25  0.657       -        -  edge
    5  15100     0.900       5436.0    48.92  0.652       -        -
    edge: on the chart's edge, so chatter could start just beyond it

    """
}

test "with no rows, there are no passes" with scenarios {
  set_time_limit(120s)
  var machine = samples.example()
  machine.spindle.power_limit_kw = 0.1
  machine.speeds_rpm = job.Speeds { from: 15000, to: 15400, step: 100 }
  machine.depths_mm = job.Depths { from: 1, to: 3, step: 1 }
  expect report_of(machine, "--stock 1000 -n 3") == """
          mm
       3.000 |.....
       2.000 |.....
       1.000 |.....
              +----
         rpm  15000

    . 15 stable   ? 0 unclear   # 0 unstable

    No setting is stable, has only stable neighbors and needs at most 0.1 kW.

    """
}

// Two passes of 23.5 mm would be next to chatter at every speed but the lowest.
test "each row's passes keep clear of the chatter at its own speed" with scenarios {
  set_time_limit(120s)
  var machine = samples.pocket_above_chatter()
  machine.speeds_rpm = job.Speeds { from: 19_300, to: 19_500, step: 50 }
  machine.depths_mm = job.Depths { from: 22, to: 26, step: 1 }
  expect report_of(machine, "--stock 47 -n 5") == """
          mm
      26.000 |.....
      25.000 |.....
      24.000 |.....
      23.000 |..#.#
      22.000 |.####
              +----
         rpm  19300

    . 19 stable   ? 0 unclear   # 6 unstable

    The fastest settings that have only stable neighbors and need at most 7.5 kW:
         rpm  depth mm  feed mm/min  cm3/min     kW  passes  pass mm
    1  19500    26.000       4680.0   121.68  1.622       3   15.667  edge
    2  19450    26.000       4668.0   121.37  1.618       3   15.667  edge
    3  19400    26.000       4656.0   121.06  1.614       3   15.667  edge
    4  19350    26.000       4644.0   120.74  1.610       3   15.667  edge
    5  19300    26.000       4632.0   120.43  1.606       2   23.500  edge
    edge: on the chart's edge, so chatter could start just beyond it

    """
}

// The chart has just 0.58 mm. At 20,400 rpm, 0.56 mm goes quiet too, but amid chatter.
fn lone_cell_below_chart() -> Job {
  modes: job.Modes = [
    job.Mode { axis: :x, frequency_hz: 708.0, damping_ratio: 0.066, stiffness_n_per_um: 70.6 },
    job.Mode { axis: :x, frequency_hz: 483.0, damping_ratio: 0.006, stiffness_n_per_um: 1.9 },
  ]

  Job {
    spindle: job.Spindle { power_limit_kw: 22.2, modes },
    cutter: job.Cutter { teeth: 3, diameter_mm: 25 },
    material: job.Material { tangential_n_per_mm2: 800, radial_n_per_mm2: 320 },
    cut: job.Cut { milling: :up, width_mm: 18.75, feed_per_tooth_mm: 0.1 },
    speeds_rpm: job.Speeds { from: 20_100, to: 20_400, step: 300 },
    depths_mm: job.Depths { from: 0.58, to: 0.58, step: 0.01 },
  }
}

test "a pass that's alone amid chatter below the chart isn't given" with scenarios {
  set_time_limit(120s)
  expect report_of(lone_cell_below_chart(), "-n 2 --stock 2.8") == """
          mm
       0.580 |..
              +-
         rpm  20100

    . 2 stable   ? 0 unclear   # 0 unstable

    The fastest settings that have only stable neighbors and need at most 22.2 kW:
         rpm  depth mm  feed mm/min  cm3/min     kW  passes  pass mm
    1  20400     0.580       6120.0    66.56  0.887      18    0.156  edge
    2  20100     0.580       6030.0    65.58  0.874      18    0.156  edge
    edge: on the chart's edge, so chatter could start just beyond it

    """
}

test "passes whose trimmed last one would chatter aren't given" with scenarios {
  set_time_limit(120s)
  var machine = samples.pocket_above_chatter()
  machine.speeds_rpm = job.Speeds { from: 19_400, to: 19_400, step: 50 }
  machine.depths_mm = job.Depths { from: 25, to: 25.002, step: 0.001 }
  expect report_of(machine, "-n 2 --stock 92.997") == """
          mm
      25.002 |.
      25.001 |.
      25.000 |.
              +
         rpm  19400

    . 3 stable   ? 0 unclear   # 0 unstable

    The fastest settings that have only stable neighbors and need at most 7.5 kW:
         rpm  depth mm  feed mm/min  cm3/min     kW  passes  pass mm
    1  19400    25.002       4656.0   116.41  1.552       6   15.500  edge
    2  19400    25.001       4656.0   116.40  1.552       6   15.500  edge
    edge: on the chart's edge, so chatter could start just beyond it

    """
}

test "a count that leaves nothing for the last pass is skipped" with scenarios {
  set_time_limit(120s)
  expect report_of(samples.tiny_pocket_above_chatter(), "--stock 1675e-3") == """
          mm
       0.028 |.
              +
         rpm  19500

    . 1 stable   ? 0 unclear   # 0 unstable

    The fastest settings that have only stable neighbors and need at most 7.5 kW:
         rpm  depth mm  feed mm/min  cm3/min     kW  passes  pass mm
    1  19500     0.028       4680.0     0.13  0.002      63    0.027  edge
    edge: on the chart's edge, so chatter could start just beyond it

    """
}

test "passes work with a tolerance" with scenarios {
  set_time_limit(120s)
  var machine = samples.tolerant_example()
  machine.speeds_rpm = job.Speeds { from: 15000, to: 16000, step: 100 }
  machine.depths_mm = job.Depths { from: 4, to: 10, step: 0.5 }
  expect report_of(machine, "--stock 17.001 -n 4") == """
          mm
      10.000 |::::::::::#
       9.500 |::::::::::?
       9.000 |:::...:::::
       8.500 |:::...:::::
       8.000 |:::....::::
       7.500 |::.....::::
       7.000 |:.......:::
       6.500 |...........
       6.000 |...........
       5.500 |...........
       5.000 |...........
       4.500 |...........
       4.000 |...........
              +---------+
         rpm  15000     16000

    . 88 firm   : 53 marginal   ? 1 unclear   # 1 unstable

    Tolerance: 2% in frequency, 10% in material
    The fastest settings that are firm and need at most 7.5 kW:
         rpm  depth mm  feed mm/min  cm3/min     kW  passes  pass mm
    1  15500     9.000       5580.0   502.20  7.366       2    8.501
    2  15400     9.000       5544.0   498.96  7.318       2    8.501
    3  15300     9.000       5508.0   495.72  7.271       2    8.501
    4  15500     8.500       5580.0   474.30  6.956       3    5.667
    Without the tolerance: 15600 rpm, 10.000 mm, 561.60 cm3/min

    """
}

test "a pass that's only marginal below the chart isn't given" with scenarios {
  set_time_limit(120s)
  var machine = samples.pocket_above_chatter()
  machine.speeds_rpm = job.Speeds { from: 19_500, to: 19_500, step: 50 }
  machine.depths_mm = job.Depths { from: 28, to: 28, step: 1 }
  machine.tolerance = job.Tolerance { frequency_percent: 0.2, material_percent: 5 }
  expect report_of(machine, "--stock 35") == """
          mm
      28.000 |.
              +
         rpm  19500

    . 1 firm   : 0 marginal   ? 0 unclear   # 0 unstable

    Tolerance: 0.2% in frequency, 5% in material
    The fastest settings that are firm and need at most 7.5 kW:
         rpm  depth mm  feed mm/min  cm3/min     kW  passes  pass mm
    1  19500    28.000       4680.0   131.04  1.835       3   11.667
    Without the tolerance: 19500 rpm, 28.000 mm, 131.04 cm3/min

    """
}

test "a step of exactly 2% isn't coarse, and the mark follows the passes" with scenarios {
  set_time_limit(120s)
  var machine = samples.tolerant_example()
  machine.speeds_rpm = job.Speeds { from: 14_880, to: 15_810, step: 310 }
  machine.depths_mm = job.Depths { from: 4, to: 6, step: 0.5 }
  expect report_of(machine, "-n 4 --stock 20") == """
          mm
       6.000 |:...
       5.500 |....
       5.000 |....
       4.500 |....
       4.000 |....
              +---
         rpm  14880

    . 19 firm   : 1 marginal   ? 0 unclear   # 0 unstable

    Tolerance: 2% in frequency, 10% in material
    The fastest settings that are firm and need at most 7.5 kW:
         rpm  depth mm  feed mm/min  cm3/min     kW  passes  pass mm
    1  15810     6.000       5691.6   341.50  5.009       4    5.000
    2  15500     6.000       5580.0   334.80  4.910       4    5.000
    3  15190     6.000       5468.4   328.10  4.812       4    5.000  coarse
    4  15810     5.500       5691.6   313.04  4.591       4    5.000
    coarse: chatter could lie between the chart's speeds, so try steps of 151 rpm or less
    Without the tolerance: 15810 rpm, 6.000 mm, 341.50 cm3/min

    """
}

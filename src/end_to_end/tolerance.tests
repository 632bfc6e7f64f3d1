// What the command prints for a job with a tolerance.
import server/scenarios
import ../job
import ../main { report_of }
import ../samples

test "a pocket's firm settings are listed, and its rim is marginal" with scenarios {
  set_time_limit(120s)
  expect report_of(samples.best_pocket(2, 10), "-n 3") == """
          mm
      10.000 |####::::#####
       9.500 |####::::?####
       9.000 |####:::::####
       8.500 |####:::::####
       8.000 |###?::.::####
       7.500 |###:::.:::###
       7.000 |###:::.::::?#
       6.500 |##:::...::::?
       6.000 |##:::....::::
       5.500 |#:::......:::
       5.000 |?::..........
       4.500 |:::..........
       4.000 |::...........
              +---------+--
         rpm  14000     16500

    . 47 firm   : 62 marginal   ? 5 unclear   # 55 unstable

    Tolerance: 2% in frequency, 10% in material
    The fastest settings that are firm and need at most 7.5 kW:
         rpm  depth mm  feed mm/min  cm3/min     kW
    1  15500     8.000       5580.0   446.40  6.547
    2  15500     7.500       5580.0   418.50  6.138
    3  15500     7.000       5580.0   390.60  5.729
    Without the tolerance: 15500 rpm, 10.000 mm, 558.00 cm3/min

    """
}

test "a chart of one speed is judged by the speeds beside it" with scenarios {
  set_time_limit(120s)
  var machine = samples.best_pocket(4, 0)
  machine.speeds_rpm = job.Speeds { from: 15600, to: 15600, step: 50 }
  machine.depths_mm = job.Depths { from: 7, to: 8, step: 0.1 }
  expect report_of(machine, "-n 1") == """
          mm
       8.000 |:
       7.900 |:
       7.800 |:
       7.700 |:
       7.600 |.
       7.500 |.
       7.400 |.
       7.300 |.
       7.200 |.
       7.100 |.
       7.000 |.
              +
         rpm  15600

    . 7 firm   : 4 marginal   ? 0 unclear   # 0 unstable

    Tolerance: 4% in frequency, 0% in material
    The fastest settings that are firm and need at most 7.5 kW:
         rpm  depth mm  feed mm/min  cm3/min     kW
    1  15600     7.600       5616.0   426.82  5.691
    Without the tolerance: 15600 rpm, 8.000 mm, 449.28 cm3/min

    """
}

test "a tolerance of nothing still looks a step past the chart's edges" with scenarios {
  set_time_limit(120s)
  var machine = samples.best_pocket(0, 0)
  machine.speeds_rpm = job.Speeds { from: 14000, to: 17000, step: 500 }
  machine.depths_mm = job.Depths { from: 2, to: 10, step: 2 }
  expect report_of(machine, "-n 3") == """
          mm
      10.000 |##::###
       8.000 |##:::##
       6.000 |#::.:::
       4.000 |::....:
       2.000 |:......
              +------
         rpm  14000

    . 11 firm   : 14 marginal   ? 0 unclear   # 10 unstable

    Tolerance: 0% in frequency, 0% in material
    The fastest settings that are firm and need at most 7.5 kW:
         rpm  depth mm  feed mm/min  cm3/min     kW
    1  15500     6.000       5580.0   334.80  4.464
    2  16500     4.000       5940.0   237.60  3.168
    3  16000     4.000       5760.0   230.40  3.072
    Without the tolerance: 15500 rpm, 6.000 mm, 334.80 cm3/min

    """
}

test "a speed below 100 rpm isn't stable, but a depth of zero is" with scenarios {
  set_time_limit(120s)
  var machine = samples.best_pocket(2, 10)
  machine.speeds_rpm = job.Speeds { from: 100, to: 300, step: 100 }
  machine.depths_mm = job.Depths { from: 0.1, to: 0.2, step: 0.1 }
  expect report_of(machine, "-n 5") == """
          mm
       0.200 |:..
       0.100 |:..
              +--
         rpm  100

    . 4 firm   : 2 marginal   ? 0 unclear   # 0 unstable

    Tolerance: 2% in frequency, 10% in material
    The fastest settings that are firm and need at most 7.5 kW:
       rpm  depth mm  feed mm/min  cm3/min     kW
    1  300     0.200        108.0     0.22  0.003  coarse
    2  200     0.200         72.0     0.14  0.002  coarse
    3  300     0.100        108.0     0.11  0.002  coarse
    4  200     0.100         72.0     0.07  0.001  coarse
    coarse: chatter could lie between the chart's speeds, so try steps of 2 rpm or less
    Without the tolerance: 300 rpm, 0.200 mm, 0.22 cm3/min

    """
}

test "the hardest material may need exactly the power limit" with scenarios {
  set_time_limit(120s)
  var machine = samples.best_pocket(2.5, 25)
  machine.spindle.power_limit_kw = 4.5
  machine.speeds_rpm = job.Speeds { from: 15000, to: 16000, step: 500 }
  machine.depths_mm = job.Depths { from: 4, to: 5.5, step: 0.5 }
  expect report_of(machine, "-n 4") == """
          mm
       5.500 |:..
       5.000 |...
       4.500 |...
       4.000 |...
              +--
         rpm  15000

    . 11 firm   : 1 marginal   ? 0 unclear   # 0 unstable

    Tolerance: 2.5% in frequency, 25% in material
    The fastest settings that are firm and need at most 4.5 kW:
         rpm  depth mm  feed mm/min  cm3/min     kW
    1  15000     5.000       5400.0   270.00  4.500  coarse
    2  16000     4.500       5760.0   259.20  4.320  coarse
    3  15500     4.500       5580.0   251.10  4.185  coarse
    4  15000     4.500       5400.0   243.00  4.050  coarse
    coarse: chatter could lie between the chart's speeds, so try steps of 150 rpm or less
    Without the tolerance: 16000 rpm, 5.500 mm, 316.80 cm3/min

    """
}

test "a firm setting that chatters between the chart's speeds is marked" with scenarios {
  set_time_limit(120s)
  var machine = samples.fine_example()
  machine.speeds_rpm = job.Speeds { from: 15_000, to: 16_000, step: 500 }
  machine.depths_mm = job.Depths { from: 1.5, to: 2, step: 0.1 }
  machine.tolerance = job.Tolerance { frequency_percent: 2, material_percent: 10 }
  expect report_of(machine, "-n 3") == """
          mm
       2.000 |:::
       1.900 |::.
       1.800 |:..
       1.700 |...
       1.600 |...
       1.500 |...
              +--
         rpm  15000

    . 12 firm   : 6 marginal   ? 0 unclear   # 0 unstable

    Tolerance: 2% in frequency, 10% in material
    The fastest settings that are firm and need at most 15 kW:
         rpm  depth mm  feed mm/min  cm3/min     kW
    1  16000     1.900       6400.0   121.60  1.783  coarse
    2  16000     1.800       6400.0   115.20  1.690  coarse
    3  15500     1.800       6200.0   111.60  1.637  coarse
    coarse: chatter could lie between the chart's speeds, so try steps of 155 rpm or less
    Without the tolerance: 16000 rpm, 2.000 mm, 128.00 cm3/min

    """
}

test "with no firm setting, the first without the tolerance is still given" with scenarios {
  set_time_limit(120s)
  var machine = samples.best_pocket(10, 2)
  machine.speeds_rpm = job.Speeds { from: 1780, to: 1780, step: 20 }
  machine.depths_mm = job.Depths { from: 1.8, to: 1.8, step: 0.05 }
  expect report_of(machine, "-n 10") == """
          mm
       1.800 |:
              +
         rpm  1780

    . 0 firm   : 1 marginal   ? 0 unclear   # 0 unstable

    Tolerance: 10% in frequency, 2% in material
    No setting is firm and needs at most 7.5 kW.
    Without the tolerance: 1780 rpm, 1.800 mm, 11.53 cm3/min

    """
}

test "there's no last line if no setting would be listed without the tolerance" with scenarios {
  var machine = samples.best_pocket(2, 10)
  machine.speeds_rpm = job.Speeds { from: 14000, to: 14000, step: 250 }
  machine.depths_mm = job.Depths { from: 10, to: 10, step: 0.5 }
  expect report_of(machine, "-n 3") == """
          mm
      10.000 |#
              +
         rpm  14000

    . 0 firm   : 0 marginal   ? 0 unclear   # 1 unstable

    Tolerance: 2% in frequency, 10% in material
    No setting is firm and needs at most 7.5 kW.

    """
}

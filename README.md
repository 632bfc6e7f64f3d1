# chatter
A milling cutter chatters when each tooth meets the wavy surface that the last one left. `chatter`
simulates a vibrating cutter at thousands of speeds and depths, draws a stability chart, and lists
the settings that remove metal fastest without chatter.

    stet build -o tmp/chatter
    tmp/chatter examples/aluminum.json -n 3 --svg tmp/chart.svg --csv tmp/cells.csv

Here's part of what that prints:

       6.000 |#########################.##########################...............###############
       5.200 |########################..#########################......................?########
       4.400 |#######################....######################..............................###
       3.600 |#########.############......##################?...................................
       2.800 |##.#####...#########?.........?##?..##?.#.........................................
       2.000 |#...###......#####................................................................
              +---------+---------+---------+---------+---------+---------+---------+---------+-
         rpm  4000      6000      8000      10000     12000     14000     16000     18000

    . 8,150 stable   ? 226 unclear   # 11,724 unstable

    The fastest settings that have only stable neighbors and need at most 7.5 kW:
         rpm  depth mm  feed mm/min  cm3/min     kW
    1  15600    10.000       5616.0   561.60  7.488  edge
    2  15700     9.900       5652.0   559.55  7.461
    3  15500    10.000       5580.0   558.00  7.440  edge
    edge: on the chart's edge, so chatter could start just beyond it

`-n` is how many settings to list. `--svg` saves a picture that also shows the power limit, and
`--csv` saves every cell's label. `--plain` simulates without SIMD, which gives the same answers.
The two outputs and the job have to be different files. The exit code is 2 for a bad job or option,
and 3 if an output can't be written.

## The job file
Start from [examples/aluminum.json](examples/aluminum.json). Every field is required. Lengths and
power may have three decimal places.

| Field | What it holds |
|-|-|
| `spindle.power_limit_kw` | The most mean cutting power at the tool, up to 10,000 |
| `spindle.modes` | The modes measured at the tool's tip. Each has an `axis` (`x` along the feed, or `y` across it), `frequency_hz` (10 to 50,000), `damping_ratio` (0.001 to 0.5) and `stiffness_n_per_um` (0.001 to 1,000,000). An axis with no mode is rigid |
| `cutter` | `teeth` (1 to 100) and `diameter_mm` (up to 1,000) |
| `material` | The cutting stiffness, as `tangential_n_per_mm2` and `radial_n_per_mm2` (whole numbers up to 100,000) |
| `cut` | `milling` (`up` or `down`), `width_mm` (up to the diameter) and `feed_per_tooth_mm` (up to 10) |
| `speeds_rpm` | `from`, `to` and `step`, for up to 2,000 speeds between 100 and 500,000 |
| `depths_mm` | `from`, `to` and `step`, for up to 2,000 depths of up to 1,000 |

## How it works
The teeth are straight and evenly spaced, and a tooth's force is in proportion to its chip. There's
no helix, runout, edge force or process damping. A cut starts with a small tap, and is judged by how
far its chips' thickness is from nominal. It's **stable** once that ripple has died out,
**unstable** if it's above 1% and grows or stops shrinking, and **unclear** if it's still undecided
when time is up.

The simulation steps by rotation angle, so cells at different speeds all meet the last tooth's
surface the same number of steps later. That lets 32 of them run side by side in SIMD lanes, and a
lane takes a new cell as soon as its own is judged. That can be partway through a window, if the
ripple is already high enough to make the cut unstable. No cell is skipped or guessed.

These runs saved both CSV and SVG, on four cores with AVX-512. With AVX2 alone, the fine charts take
about 1.7 times as long. `--plain` takes 0.4 s on the first.

| Job | Cells | Time | Memory |
|-|-|-|-|
| [examples/aluminum.json](examples/aluminum.json), four modes | 20,100 | 0.03 s | 3.2 MB |
| [examples/fine_aluminum.json](examples/fine_aluminum.json), eight modes | 550,500 | 2.7 s | 3.7 MB |
| [examples/fine_steel.json](examples/fine_steel.json), eight modes | 350,500 | 0.8 s | 3.2 MB |
| The one in test/largest.sh, with one well-damped mode | 4,000,000 | 0.9 s | 5.3 MB |

Time grows with how long the slowest mode rings, so a 10 Hz mode with hardly any damping can take
minutes for one cell.

| In src/ | What it has |
|-|-|
| job | The job file and its ranges |
| mechanics, verdict | The numbers that a simulation steps through, and the rule for its label |
| plain | The simulation of one cell, which defines the answers |
| tooth, batch, survey | The same in SIMD lanes, on all cores |
| model, proofs/ | The same as a formula, which both are proved to follow, and the proofs' lemmas |
| labels, chart, advice | The labels, four to a byte, and the choice of settings |
| text_chart, svg_chart, report | The output |

## What's proved
These cover every job. They say nothing about a run that panics. "Stable" here is the simulation's
label, and whether a real cut would agree is only tested.

- **Every cell gets the label that the plain simulation gives it,** in its own place on the chart.
  Each lane has the plain simulation's numbers to the bit after every pass, and a restarted lane
  keeps nothing of its last cut. Once a set of lanes has been set up, it finishes without a panic.
- **Stopping a cut early never changes its label,** because the rest of a window can't lower its
  ripple.
- `--plain` runs the plain simulation and not the SIMD one. The limits in package.stet keep the
  plain one from calling the lanes' code.
- The chart has the job's speeds and depths, in order, from `from` to the last step that isn't past
  `to`.
- **A tooth that has left the metal** cuts nothing and leaves its chip for the next tooth, in both
  simulations. It adds no force, unless the other teeth's force has already overflowed. With every
  tooth clear of the metal, the force is exactly zero.
- A cell is called stable just when its ripple is at most 0.01% in two windows in a row, before it
  has had another label. One that has overflowed never is.
- **Each recommended setting** is stable, has only stable neighbors on the job's chart, and is
  within the power limit, with no rounding. None is listed twice. They come fastest first, with the
  shallower first in a tie, and such a setting is only left out if the list is full of better ones.
  That list is the one that's passed on to be printed and drawn.

## What's only tested
- **The physics.** Both simulations take their numbers from src/mechanics.stet, so the proofs would
  hold with a mistake there, or in the formulas that they share. The labels are compared with an
  exact solution, and with a separate solver of the linear theory. In a one-off search on 6,000
  random machines, the deepest stable cut was also stable in that theory for 96% of them, within 1%
  of such a depth for 99.8%, and never more than 5% too deep. **It can be further out for a slender
  tool at a low speed,** where settings that chatter lightly have been recommended. NOTES.md has one.
- That the ripple is a fair measure of vibration, and when a cut that isn't stable is unstable or
  unclear.
- That working out a job's steps and contacts never panics. It's tried at the ends of the ranges.
- That the processor's vector instructions do what the source says. A script compares the built
  program with `--plain`, cell for cell.
- That cuts do get stopped early, which only affects the time.
- Reading the job file, telling whether an output is the job file or the other output, and all
  that's printed or saved.

## What's checked as it runs
A job's numbers are checked against their ranges as it's read. The force for each unit of chip is
checked to be finite, which the proof about a tooth out of the metal relies on.

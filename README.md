# chatter
A milling cutter chatters when each tooth meets the wavy surface that the last one left. `chatter`
simulates a vibrating cutter at thousands of speeds and depths, draws a stability chart, and lists
the settings that remove metal fastest without chatter.

    stet build -o tmp/chatter
    tmp/chatter examples/aluminum.json -n 3 --svg tmp/chart.svg --csv tmp/cells.csv

Here's part of what that prints:

       6.000 |#########################.##########################...............###############
       5.200 |########################..#########################......................?########
       4.400 |#######################....######################..............................###
       3.600 |#########.############......##################?...................................
       2.800 |##.#####...#########?.........?##?..##?.#.........................................
       2.000 |#...###......#####................................................................
              +---------+---------+---------+---------+---------+---------+---------+---------+-
         rpm  4000      6000      8000      10000     12000     14000     16000     18000

    . 8,150 stable   ? 226 unclear   # 11,724 unstable

    The fastest settings that have only stable neighbors and need at most 7.5 kW:
         rpm  depth mm  feed mm/min  cm3/min     kW
    1  15600    10.000       5616.0   561.60  7.488  edge
    2  15700     9.900       5652.0   559.55  7.461
    3  15500    10.000       5580.0   558.00  7.440  edge
    edge: on the chart's edge, so chatter could start just beyond it

`-n` is how many settings to list. `--svg` saves a picture that also shows the power limit, and
`--csv` saves every cell's label. `--plain` simulates without SIMD, which gives the same answers.
The two outputs and the job have to be different files. The exit code is 2 for a bad job or option,
and 3 if an output can't be written. Don't send the printed report to an output's file: `--csv f > f`
saves the cells and loses the report, with no error.

## Splitting the stock into passes
`--stock MM` is the whole depth to take off, from 0.001 to 1,000, with up to three decimal places. It
adds two columns to the list, as in `tmp/chatter examples/aluminum.json -n 3 --stock 25`:

         rpm  depth mm  feed mm/min  cm3/min     kW  passes  pass mm
    1  15600    10.000       5616.0   561.60  7.488       3    8.334  edge
    2  15700     9.900       5652.0   559.55  7.461       3    8.334
    3  15500    10.000       5580.0   558.00  7.440       3    8.334  edge

`passes` is the fewest equal passes that will do at the row's speed and feed, with none deeper than
the row. `pass mm` is the stock divided by that, rounded up, so the control has to trim the last
pass. Both are `-` if it would take more than 99. The other columns are still for the row's own depth.

**A row may take more passes than a calculator would give.** A smooth pocket can lie above chatter,
so a shallower cut isn't always smooth. Each pass depth is simulated, even between the chart's depths
or below them, and has to meet the same rules as a row: it's stable, so are the cells within one step
of it, and with a tolerance it's firm. If it doesn't, one more pass is tried. Those cells go on below
the chart, on its steps and at its speeds, so the passes don't depend on where its depths start. They
are never shown or counted, and a depth of zero or less counts as stable.

The trimmed last pass is simulated too. It has to have something to cut and be stable, or one more
pass is tried. It needs no margin of its own.

## The job file
Start from [examples/aluminum.json](examples/aluminum.json). Every field but `tolerance` is required.
Lengths, power and percentages may have three decimal places.

| Field | What it holds |
|-|-|
| `spindle.power_limit_kw` | The most mean cutting power at the tool, up to 10,000 |
| `spindle.modes` | The modes measured at the tool's tip. Each has an `axis` (`x` along the feed, or `y` across it), `frequency_hz` (10 to 50,000), `damping_ratio` (0.001 to 0.5) and `stiffness_n_per_um` (0.001 to 1,000,000). An axis with no mode is rigid |
| `cutter` | `teeth` (1 to 100) and `diameter_mm` (up to 1,000) |
| `material` | The cutting stiffness, as `tangential_n_per_mm2` and `radial_n_per_mm2` (whole numbers up to 100,000) |
| `cut` | `milling` (`up` or `down`), `width_mm` (up to the diameter) and `feed_per_tooth_mm` (up to 10) |
| `speeds_rpm` | `from`, `to` and `step`, for up to 2,000 speeds between 100 and 500,000 |
| `depths_mm` | `from`, `to` and `step`, for up to 2,000 depths of up to 1,000 |
| `tolerance` | How far off the measurements may be, either way: `frequency_percent` (0 to 20) for all the modes together, and `material_percent` (0 to 50) for both cutting stiffnesses together. It needs both |

## If the measurements may be off
Modes drift as a spindle warms, and one bar is harder than the next. The list above has a margin of
just one cell, which shrinks as the chart gets finer. To choose the margin, give the job a tolerance,
as [examples/warm_aluminum.json](examples/warm_aluminum.json) does:

    "tolerance": { "frequency_percent": 2, "material_percent": 10 }

Here's part of what `tmp/chatter examples/warm_aluminum.json -n 3` prints:

       6.000 |#########################:##########################:::........::::###############
       5.200 |########################::#########################:::............:::::::?########
       4.400 |#######################::::######################:::.......................::::###
       3.600 |#########:############::..::##################?:::............................::::
       2.800 |##:#####:::#########?:......::?##?::##?:#::::.....................................
       2.000 |#:.:###::..::#####::..............................................................
              +---------+---------+---------+---------+---------+---------+---------+---------+-
         rpm  4000      6000      8000      10000     12000     14000     16000     18000

    . 6,484 firm   : 1,666 marginal   ? 226 unclear   # 11,724 unstable

    Tolerance: 2% in frequency, 10% in material
    The fastest settings that are firm and need at most 7.5 kW:
         rpm  depth mm  feed mm/min  cm3/min     kW
    1  15500     9.100       5580.0   507.78  7.447
    2  15500     9.000       5580.0   502.20  7.366
    3  15400     9.000       5544.0   498.96  7.318
    Without the tolerance: 15600 rpm, 10.000 mm, 561.60 cm3/min

Shifted modes act like another speed, and harder metal like a deeper cut. So at f% in frequency and
m% in material, a setting's **span** is all speeds from rpm / (1 + f%) to rpm / (1 − f%), by all
depths from depth × (1 − m%) to depth × (1 + m%). Each end is rounded outward to one of the chart's
steps, and is at least one step away. A setting is **firm** if every cell in its span is stable, and
any other stable cell is **marginal**. Only firm settings are listed.

- Power is that of the hardest material: for the limit, the kW column and the picture's line.
- The picture gives marginal cells their own color. The CSV gains a column, `firm`, which is `yes` or
  `no`. No label changes.
- Spans go on past the chart's edges, where cells are simulated but not shown. A depth of zero or
  less counts as stable. A cell below 100 rpm, above 500,000 rpm or deeper than 1,000 mm doesn't.
- A job is refused if its spans together cover more than 4,000 speeds or 4,000 depths.

**Chatter can lie between the chart's speeds.** So if `frequency_percent` is above 0, a row is marked
`coarse` when the step between speeds is more than 2% of its rpm. A line after the list then suggests
a step of 1% of the lowest marked rpm, rounded down. The mark doesn't change what's firm, or the rows'
order. **Unmarked rows, too, are only judged at the chart's steps.**

**A tolerance doesn't cover** an error in damping, or modes that drift apart.

## How it works
The teeth are straight and evenly spaced, and a tooth's force is in proportion to its chip. There's
no helix, runout, edge force or process damping. A cut starts with a small tap, and is judged by how
far its chips' thickness is from nominal. It's **stable** once that ripple has died out,
**unstable** if it's above 1% and grows or stops shrinking, and **unclear** if it's still undecided
when time is up. The tap moves every mode, so it grows with each one, even one that's as good as
rigid. With many modes it can throw a cut into chatter that a gentler start would leave smooth.

A simulated cut can go quiet although it would chatter. So **where a cut is slow or deep for its
tool, or has a slow mode, a stable label becomes unclear unless the linear theory confirms it,** at
that depth or at one up to 4% shallower. `--plain` uses the same check.

- A cut is *slow* if any mode's free vibration shrinks by more than e^6, or about 400 times, from one
  tooth to the next. At a damping ratio of 0.05, that takes 19 vibrations. Chatter can then grow from
  a trace that the simulation rounds away.
- It's *deep* if it's stiffer than the tool's softer axis. A cut's stiffness is its depth, times the
  material's tangential and radial stiffness combined, times the mean number of teeth in the metal if
  that's more than one. Its start can then leave a scratch that holds off chatter.
- A *slow mode* takes more than six teeth to vibrate once, as a robot's or a fixture's may. A cut that
  chatters can then go quiet, however light it is.

**That gives up about 1 to 2% of the smooth depth,** since the check leaves a margin. In a one-off
search, it took the label from 1 smooth cell in 700 at low speeds, and 1 in 7,000 at high ones. At
the worst speeds it cost some 15% of the depth, where a vibration barely fades, or swells enormously
before it does. The examples lose no cells.

**Many modes, or slow ones, don't cost a plainly smooth cut its label,** once its ripple has died out.
The check has no limit on teeth or speed. It's tested with up to 60 modes, and past about 500 it can
overflow, which leaves a cut unclear. The simulation has a limit of its own. If a cut is some 100
times stiffer than the machine, a scratch or rounding may keep its ripple from dying out in time.

The simulation steps by rotation angle, so cells at different speeds all meet the last tooth's
surface the same number of steps later. That lets 32 of them run side by side in SIMD lanes, and a
lane takes a new cell as soon as its own is judged. That can be partway through a window, if the
ripple is already high enough to make the cut unstable. No cell is skipped or guessed.

These runs saved both CSV and SVG, on four cores with AVX-512. With AVX2 alone, the fine charts take
about twice as long. `--plain` takes 0.3 s on the first.

| Job | Cells | Time | Memory |
|-|-|-|-|
| [examples/aluminum.json](examples/aluminum.json), four modes | 20,100 | 0.02 s | 3.4 MB |
| [examples/fine_aluminum.json](examples/fine_aluminum.json), eight modes | 550,500 | 1.3 s | 4.2 MB |
| [examples/fine_steel.json](examples/fine_steel.json), eight modes | 350,500 | 0.5 s | 3.8 MB |
| The one in test/largest.sh, with one well-damped mode | 4,000,000 | 0.7 s | 6.6 MB |

A tolerance adds the time for the cells beyond the chart's edges. At 2% and 10%, the examples take
about 5 to 20% longer. The largest spans, of 4,000 by 4,000 cells, take the last job about three times
as long, and 24 MB. `--stock` adds little, unless a long list has a wide tolerance: with those largest
spans, passes for all 750,000 firm settings take about 20 s.

Time grows with how long the slowest mode rings, so a 10 Hz mode with hardly any damping can take
minutes for one cell. On a chart of slow cuts, the check takes up to twice as long as the simulation,
or much longer with dozens of modes. With slow modes, a chart of 20,100 cells takes about 2 s for six
of them, and a minute for 24 under twelve teeth.

| In src/ | What it has |
|-|-|
| job | The job file and its ranges |
| mechanics, verdict | The numbers that a simulation steps through, and the rule for its label |
| plain | The simulation of one cell, which defines its simulated label |
| tooth, batch, survey | The same in SIMD lanes, on all cores |
| model, proofs/ | The same as a formula, which both are proved to follow, and the proofs' lemmas |
| vetting, linear, polynomial, winding | Which stable labels the linear theory has to confirm, and its solver |
| labeling | The chosen simulation and then the vetting, for any speeds and depths |
| span, firmness | How far a tolerance's spans reach, and which settings are firm |
| labels, chart, advice | The labels, four to a byte, and the choice of settings |
| passes | The fewest safe passes for each setting |
| text_chart, svg_chart, report | The output |

## What's proved
These hold for every job, unless the run panics. "Stable" here is the program's label. Whether a real
cut would agree is only tested, and so is printing or saving the answers.

**The chart**
- It has the job's speeds and depths, in order, from `from` to the last step that isn't past `to`.
- **Every cell gets the label that `--plain` gives it,** even if its simulation is stopped early.
  `--plain` never runs the SIMD simulation.
- **A tooth that has left the metal** cuts nothing, and leaves its chip for the next tooth. It adds no
  force, unless the other teeth's force has already overflowed.
- A cut is only stable once its ripple is at most 0.01% at two checks in a row.
- **A slow or deep cut, or any cut with a slow mode, is only stable if the program's solver of the
  linear theory finds it smooth,** at that depth or one at most 5% shallower. This check only changes
  stable to unclear, and never for a cut that the solver finds smooth. That the solver is right, and
  which cuts count as slow or deep, are only tested.
- **A setting is firm if every cell in its span is stable, and not otherwise.** That includes cells
  off the chart. A span reaches at least as far as the tolerance, and depends only on the setting,
  the tolerance and the steps. It holds only cells on the chart's steps, so **on a coarse chart, a
  firm setting can still chatter within its tolerance.**

**The list**
- **Each row is stable, has only stable neighbors on the chart, and is within the power limit,** with
  no rounding. With a tolerance, it's also firm, and its power is that of the hardest material.
- The rows are the fastest such settings, in order, with the shallower first in a tie. None is listed
  twice, and none is left out while the list has room.

**The passes**
- **A row's passes take off all of the stock, and none is deeper than the row** or over the power
  limit. The last always has something left to cut.
- **The depth in `pass mm` is stable at the row's speed,** as are the cells within one step of it,
  on the chart or below it. With a tolerance, it's also firm.
- **Every pass is stable, including the trimmed last one.**
- No fewer equal passes would meet these rules, and a row only has `-` if no count up to 99 would.
  Without `--stock`, there are no passes.

## What's only tested
- **The physics.** Both simulations take their numbers from src/mechanics.stet, so the proofs would
  hold with a mistake there, or in the formulas that they share. The labels are compared with an
  exact solution, and with a separate solver of the linear theory.
- **That no stable cut is more than 5% too deep** in that theory. The tests draw slender tools with
  up to 250 vibrations from one tooth to the next. In a one-off search along the edges of chatter, on
  27,000 random machines at low speeds, none was more than 3% too deep. With a slow mode there's no
  exception, and the tests draw such machines too. **Elsewhere there are rare exceptions,** which are
  accepted so that fast cuts take no longer. With fewer than ten vibrations from one tooth to the
  next, a search found such a cell at 9 of 86,000 random speeds. It's usually at the very bottom of a
  smooth pocket, or alone amid chatter, and the lone kind has also been seen once at 38 vibrations.
  Its neighbors keep it off the list, unless the chart's steps are under about 1%. **A row on the
  chart's edge may lack the neighbors that would keep it off.**
- That the solver finds a plainly smooth cut to be so. The tests draw machines with up to 24 modes,
  12 teeth and 30,000 rpm.
- That a cell's label doesn't depend on the tolerance, or on where the chart starts or ends. That's
  what keeps a setting firm on any chart with the same steps, and a row's passes the same wherever
  the depths start.
- Which rows are marked `coarse`, and the step that's suggested.
- That a job is refused just when its spans cover more than 4,000 speeds or depths.
- That the ripple is a fair measure of vibration, and when a cut that isn't stable is unstable or
  unclear.
- That working out a job's steps and contacts never panics. It's tried at the ends of the ranges.
- That the processor's vector instructions do what the source says. A script compares the built
  program with `--plain`, cell for cell.
- That cuts do get stopped early, which only affects the time.
- That `--stock` changes nothing but its two columns.
- Reading the job file and the options, telling whether an output is the job file or the other
  output, and all that's printed or saved.

## What's checked as it runs
A job's numbers are checked against their ranges as it's read. The force for each unit of chip is
checked to be finite, which the proof about a tooth out of the metal relies on. A pass's span is
checked to cover at most 4,000 speeds and depths, which follows from the limit on its row's.

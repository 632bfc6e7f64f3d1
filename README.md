# chatter
A milling cutter chatters when each tooth meets the wavy surface that the last one left. Give
`chatter` your spindle's measured vibration modes, your cutter and your material. It simulates the
cut at thousands of speeds and depths, draws a stability chart, and lists the settings that remove
metal fastest without chatter.

## Charting a job
Build the program with `stet build -o tmp/chatter`, and give it a job file:

    $ tmp/chatter examples/small_aluminum.json -n 3
          mm
      12.000 |####################################...######################
      11.000 |####################################...######################
      10.000 |###################################.....#####################
       9.000 |###################################......####################
       8.000 |##################################.......?###################
       7.000 |#################################...........#################
       6.000 |#####.##########################...............?#############
       5.000 |####...#######################?...........................###
       4.000 |##?.....####################................................?
       3.000 |#.........####??###?#..#.....................................
       2.000 |.............................................................
       1.000 |.............................................................
              +---------+---------+---------+---------+---------+---------+
         rpm  8000      10000     12000     14000     16000     18000     20000

    . 288 stable   ? 8 unclear   # 436 unstable

    The fastest settings that have only stable neighbors and need at most 7.5 kW:
         rpm  depth mm  feed mm/min  cm3/min     kW
    1  15400    10.000       5544.0   554.40  7.392
    2  15600     9.000       5616.0   505.44  6.739
    3  15400     9.000       5544.0   498.96  6.653

A cut is **stable** if the ripple in its chips' thickness dies out. It's **unstable** if that ripple
is above 1% and grows or stops shrinking, and **unclear** if time runs out first. A row of the list
is marked `edge` if it's on the chart's edge, since chatter could start just beyond it.

| Option | What it does |
|-|-|
| `-n N` | Lists up to N settings, or 10 if you leave it out |
| `--svg PATH` | Saves a picture of the chart, which also shows the power limit |
| `--csv PATH` | Saves every cell's label |
| `--stock MM` | Lists the passes that take off this depth, from 0.001 to 1,000 |
| `--plain` | Simulates one cell at a time, without SIMD, which is slower |

The two outputs and the job have to be different files. Don't send the printed report to an output's
file either, since `--csv f > f` loses the report with no error. The exit code is 2 for a bad job or
option, and 3 if an output can't be written.

## The job file
Start from [examples/aluminum.json](examples/aluminum.json). Every field but `tolerance` is required.
Lengths, power and percentages may have three decimal places.

| Field | What it holds |
|-|-|
| `spindle.power_limit_kw` | The most mean cutting power at the tool, up to 10,000 |
| `spindle.modes` | The modes measured at the tool's tip. Each has an `axis` (`x` along the feed, or `y` across it), `frequency_hz` (10 to 50,000), `damping_ratio` (0.001 to 0.5) and `stiffness_n_per_um` (0.001 to 1,000,000). An axis with no mode is rigid |
| `cutter` | `teeth` (1 to 100) and `diameter_mm` (up to 1,000) |
| `material` | The cutting stiffness, as `tangential_n_per_mm2` and `radial_n_per_mm2` (whole numbers up to 100,000) |
| `cut` | `milling` (`up` or `down`), `width_mm` (up to the diameter) and `feed_per_tooth_mm` (up to 10) |
| `speeds_rpm` | `from`, `to` and `step`, for up to 2,000 speeds between 100 and 500,000 |
| `depths_mm` | `from`, `to` and `step`, for up to 2,000 depths of up to 1,000 |
| `tolerance` | How far off the measurements may be, either way: `frequency_percent` (0 to 20) for all the modes together, and `material_percent` (0 to 50) for both cutting stiffnesses together. It needs both |

## If the measurements may be off
Modes drift as a spindle warms, and one bar is harder than the next. The list above has a margin of
just one cell, which shrinks as the chart gets finer. To choose the margin, give the job a tolerance,
as [examples/warm_aluminum.json](examples/warm_aluminum.json) does:

    $ tmp/chatter examples/warm_aluminum.json -n 3 | tail -n 7
    Tolerance: 2% in frequency, 10% in material
    The fastest settings that are firm and need at most 7.5 kW:
         rpm  depth mm  feed mm/min  cm3/min     kW
    1  15500     9.100       5580.0   507.78  7.447
    2  15500     9.000       5580.0   502.20  7.366
    3  15400     9.000       5544.0   498.96  7.318
    Without the tolerance: 15600 rpm, 10.000 mm, 561.60 cm3/min

Shifted modes act like another speed, and harder metal like a deeper cut. So at f% in frequency and
m% in material, a setting's **span** is all speeds from rpm / (1 + f%) to rpm / (1 − f%), by all
depths from depth × (1 − m%) to depth × (1 + m%). Each end is rounded outward to one of the chart's
steps, and is at least a full step away. A setting is **firm** if every cell in its span is stable,
and only firm settings are listed. Any other stable cell is **marginal**.

- A marginal cell is drawn as `:`, and has its own color in the picture. The CSV gains a column,
  `firm`, which is `yes` or `no`.
- The power limit, the kW column and the picture's line are for the hardest material.
- Spans go on past the chart's edges, where cells are simulated but not shown. A depth of zero or
  less counts as stable. A cell below 100 rpm, above 500,000 rpm or deeper than 1,000 mm doesn't.
- A job is refused if its spans together cover more than 4,000 speeds or 4,000 depths.
- If `frequency_percent` is above 0, a row is marked `coarse` when the step between speeds is more
  than 2% of its rpm. A footnote suggests a step of 1% of the lowest marked rpm, rounded down.

## Splitting the stock into passes
`--stock` adds two columns to the list. The others are still for the row's own depth.

    $ tmp/chatter examples/small_aluminum.json -n 3 --stock 25 | tail -n 4
         rpm  depth mm  feed mm/min  cm3/min     kW  passes  pass mm
    1  15400    10.000       5544.0   554.40  7.392       3    8.334
    2  15600     9.000       5616.0   505.44  6.739       3    8.334
    3  15400     9.000       5544.0   498.96  6.653       3    8.334

`passes` is the fewest equal passes that will do at the row's speed and feed. `pass mm` is the stock
divided by that, rounded up, so the control has to trim the last pass. Both are `-` if it would take
more than 99.

**A row may take more passes than a calculator would give,** because a smooth pocket can lie above
chatter. So each pass depth is simulated, even between the chart's depths or below them, and has to
meet the same rules as a row. Its neighbors are the cells within one step of it, which go on below
the chart. The trimmed last pass needs no margin, but has to cut something and be stable.

## Limits to know before you cut
- **The model is simple.** The teeth are straight and evenly spaced, and a tooth's force is in
  proportion to its chip. There's no helix, runout, edge force or process damping.
- **Chatter can lie between the chart's steps.** So on a coarse chart, even a firm row with no mark
  can chatter within its tolerance.
- **A tolerance doesn't cover** an error in damping, or modes that drift apart.
- **A stable cut may be up to 5% too deep** by the linear theory. Rarely it's worse, though never with
  a *slow mode*, which takes more than six teeth to vibrate once, as a robot's may. Such a cell is
  usually at the very bottom of a smooth pocket or alone amid chatter, and nearly always has fewer
  than ten vibrations from one tooth to the next. Its neighbors keep it off the list, unless the
  chart's steps are under about 1% or it's on the chart's edge.
- **Some smooth cuts are left unclear.** A simulated cut can go quiet although it would chatter. So
  the linear theory has to confirm a cut that has a slow mode, that's stiffer than the machine, or in
  which a mode fades more than about 400 times between teeth. That gives up about 1 to 2% of the
  smooth depth, and some 15% at the worst speeds. Past about 500 modes, the check can overflow.
- **A cut that's some 100 times stiffer than its machine may stay unclear,** since its ripple may not
  die out in time. A cut's stiffness is its depth, times the material's two stiffnesses combined,
  times the mean number of teeth in the metal if that's more than one. The machine's is that of its
  softer axis.
- **Each cut starts with a small tap,** which grows with every mode, even one that's as good as rigid.
  If that sets off lasting chatter, the cut is unstable, though a gentler start might leave it smooth.
- **Slow modes take time.** On four cores, the examples take from 0.02 s for 20,100 cells to a few
  seconds for 550,500. But 20,100 cells can take a minute with two dozen slow modes, and a 10 Hz mode
  with hardly any damping can take minutes for one cell.

## What's proved
These hold for every job, unless the run panics. "Stable" here is the program's label, and not what a
real cut would do.

- The chart has the job's speeds and depths, in order, up to the last step that isn't past `to`.
- **Every cell gets the label that `--plain` gives it,** and `--plain` never runs the SIMD simulation.
- **A tooth that has left the metal** cuts nothing, and leaves its chip for the next tooth. It adds no
  force, unless the other teeth's force has already overflowed.
- A cut is only stable once its ripple is at most 0.01% at two checks in a row.
- A cut that needs confirming, as any with a slow mode does, is only stable if the program's solver
  finds it smooth at that depth or one at most 5% shallower. This check only changes stable to
  unclear, and never for a cut that the solver finds smooth.
- A setting is called firm exactly when its whole span is stable, and that span reaches at least as
  far as the tolerance.
- **Each row is stable, has only stable neighbors on the chart, and is within the power limit,** with
  no rounding. With a tolerance, it's also firm.
- The rows are the fastest such settings, in order, with the shallower first in a tie. None is listed
  twice, and none is left out while the list has room.
- **A row's passes take off all of the stock, and every one is stable.** None is empty, deeper than
  the row or over the power limit. The depth in `pass mm` has only stable neighbors, and with a
  tolerance it's firm. No fewer equal passes would do, and `-` means that no count up to 99 would.

Three things are checked on every run instead: that the job's numbers are in range, that the force for
each unit of chip is finite, and that a pass's span is within the same limits as its row's.

## What's only tested
- **The physics is only tested.** Both simulations share their numbers and formulas, so the proofs
  would hold with a mistake in those. The labels are compared with an exact solution, and with a
  separate solver of the linear theory.
- **So is the limit of 5%,** which rests on the program's solver and on its choice of cuts to confirm.
  The tests draw slender tools with up to 250 vibrations between teeth, and machines with slow modes.
- Tests show that many modes, or slow ones, don't cost a plainly smooth cut its label. They draw
  machines with up to 24 modes, 12 teeth and 30,000 rpm, and run one with 60 modes.
- Tests show that no label depends on the tolerance or on where the chart starts or ends, and that
  `--stock` changes nothing but its two columns.
- A script compares the processor's real vector instructions with `--plain`, cell for cell.
- Tests alone also cover whether a cut is unstable or unclear, jobs at the ends of their ranges, reading
  the job and the options, telling whether two names are one file, and all that's printed or saved.

## The source
| In src/ | What it has |
|-|-|
| main, job | The command, and the job file with its ranges |
| mechanics, verdict | The numbers that a simulation steps through, and the rule for its label |
| plain | The simulation of one cell |
| tooth, batch, survey | The same in 32 SIMD lanes, which step by rotation angle so that they share one delay |
| model, proofs/ | The same as a formula, which both are proved to follow, and the proofs' lemmas |
| vetting, linear | Which stable labels the linear theory has to confirm, and its solver |
| complex, matrix, polynomial, winding | The solver's mathematics |
| labels, chart, labeling | The chart, and how it gets its labels |
| span, firmness | Runs of steps around a setting, and which settings are firm |
| advice, passes | The settings to list, and the fewest safe passes for each |
| text_chart, svg_chart, report, outputs | What's printed and saved |
| end_to_end/ | Tests of the whole command, by subject |

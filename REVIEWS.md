# Reviews

## January 2027, at b741e08
**No bug found.** Some gaps that README.md names can hurt a user, and are listed below for the owner.

### What I tried
- A separate solver of the linear theory, on 60,000 rows and passes of 3,000 random jobs, and on
  14,000 upper edges of stable regions. None broke the 5% rule. The lowest stable cell above chatter
  did in 8 of about 1,600 places, which is the accepted exception.
- The first firm row and its passes in 250 jobs, with the modes and the material really moved to the
  tolerance's four corners. All stayed smooth.
- The list, its numbers, the terminal's chart and the picture's cells against the CSV and exact
  fractions, on 300 jobs, and `--plain` on 40 of them. All agreed.
- 1,500 small jobs with numbers at the ends of their ranges. None panicked, though I stopped 81 after
  1.5 s. A chart of 2,000 by 2,000 with the widest tolerance, `--stock` and both outputs took 4 s.
- Odd `--stock` values; odd, doubled and cut-off JSON; hard links, pipes and a full disk.

### For the owner to decide
1. **On a coarse chart, a firm setting can chatter within its tolerance.** Take
   examples/fine_aluminum.json with speeds 2,000 to 16,000 by 500, depths 0.1 to 10 by 0.1, and a
   tolerance of 2% and 10%. The first firm row is 16,000 rpm at 1.900 mm. With every mode 2% higher,
   the program itself calls that cut unstable, and my solver agrees. With steps of 100 rpm it's only
   marginal. README.md names this gap, but the output gives no warning.
2. **With no tolerance, a pass below the chart has no margin, and no mark.** Take
   examples/aluminum.json with 2 teeth, a width of 1 mm, speeds 19,350 to 19,450 by 50, and depths 25
   to 28 by 0.5. With `--stock 70`, row 5 (19,400 rpm, no `edge`) gives 3 passes of 23.334, though
   23.248 is unstable. If the depths start at 0.5, the same row gives 5 of 14.000.
3. **Such a pass can itself chatter,** as one of the 5% rule's exceptions. README.md admits that, but
   rules 9 and 13 in NOTES.md say that it takes steps under about 1%, and these are 1.5% or more. With
   `--stock 2.8`, this job's first row (20,400 rpm) gives 5 passes of 0.560. In my solver, chatter
   grows there by 0.3% a tooth, and by 3% in a cut that's 5% shallower. If the depths start at 0.01,
   the row gives 18 of 0.156.

       {"spindle": {"power_limit_kw": 22.2, "modes": [
          {"axis": "x", "frequency_hz": 708, "damping_ratio": 0.066, "stiffness_n_per_um": 70.6},
          {"axis": "x", "frequency_hz": 483, "damping_ratio": 0.006, "stiffness_n_per_um": 1.9}]},
        "cutter": {"teeth": 3, "diameter_mm": 25},
        "material": {"tangential_n_per_mm2": 800, "radial_n_per_mm2": 320},
        "cut": {"milling": "up", "width_mm": 18.75, "feed_per_tooth_mm": 0.1},
        "speeds_rpm": {"from": 20100, "to": 20400, "step": 300},
        "depths_mm": {"from": 0.58, "to": 0.62, "step": 0.01}}

4. **The trimmed last pass can be unstable.** In the job of item 2, `--stock 92.993` gives row 5 four
   passes of 23.249. That leaves 23.246 for the last, which the program calls unstable. I had to
   choose the stock to see this.
5. **`--csv out > out` loses the printed chart and list,** and exits with 0. Neither README.md nor
   NOTES.md mentions this case.

## January 2027, second review, at a0ceb67
**Two bugs found.** Both need modes that are far slower than the teeth, as a robot's or a fixture's
are. `--plain` gives the same answers. I put the first one first because it's the likelier to be met.

### Bugs
1. **A chart that's smooth everywhere comes out all unclear, and nothing is recommended.**

       {"spindle": {"power_limit_kw": 7.5, "modes": [
          {"axis": "x", "frequency_hz": 12, "damping_ratio": 0.05, "stiffness_n_per_um": 0.5},
          {"axis": "y", "frequency_hz": 15, "damping_ratio": 0.05, "stiffness_n_per_um": 0.5},
          {"axis": "x", "frequency_hz": 20, "damping_ratio": 0.05, "stiffness_n_per_um": 1},
          {"axis": "y", "frequency_hz": 24, "damping_ratio": 0.05, "stiffness_n_per_um": 1},
          {"axis": "x", "frequency_hz": 30, "damping_ratio": 0.05, "stiffness_n_per_um": 2},
          {"axis": "y", "frequency_hz": 35, "damping_ratio": 0.05, "stiffness_n_per_um": 2}]},
        "cutter": {"teeth": 4, "diameter_mm": 10},
        "material": {"tangential_n_per_mm2": 800, "radial_n_per_mm2": 240},
        "cut": {"milling": "down", "width_mm": 5, "feed_per_tooth_mm": 0.1},
        "speeds_rpm": {"from": 18000, "to": 24000, "step": 500},
        "depths_mm": {"from": 0.5, "to": 5, "step": 0.5}}

   - *Right:* all 130 cells are stable, and 24,000 rpm at 5 mm comes first. In my own simulation every
     cell's ripple dies out, and in my solver of the linear theory each is smooth, at twice its depth
     too. The program gives that answer if the last two modes are left out.
   - *Seen:* `0 stable`, `130 unclear`, and "No setting is stable". It's the same with the last two
     modes at 1,000,000 N/µm, where they're as good as rigid. With depths from 0.1 by 0.1, the first
     row is 0.2 mm, which removes a 25th as much metal.
   - README.md admits that deep cuts may be unclear with many slow modes, "such as a dozen modes under
     eight teeth at 29,000 rpm". I count it as a bug since ordinary jobs meet it. With these six modes
     it starts at 15,000 rpm, and with just the first four, under six teeth, at 24,000. A face mill
     with eight teeth and ten modes lost its smooth cuts of 20 to 50 mm from 8,000 rpm up. Of my 420
     random jobs, 48 had unclear cells that are smooth, and still are at 20% deeper.

2. **A cut that chatters is listed first, though the chart's steps are well over 1%.** This breaks
   rule 9 in NOTES.md. It's rare: it took light damping, and I had to aim the depth.

       {"spindle": {"power_limit_kw": 7.5, "modes": [
          {"axis": "x", "frequency_hz": 25, "damping_ratio": 0.005, "stiffness_n_per_um": 2}]},
        "cutter": {"teeth": 6, "diameter_mm": 20},
        "material": {"tangential_n_per_mm2": 800, "radial_n_per_mm2": 240},
        "cut": {"milling": "down", "width_mm": 10, "feed_per_tooth_mm": 0.1},
        "speeds_rpm": {"from": 10000, "to": 14000, "step": 250},
        "depths_mm": {"from": 0.99, "to": 0.99, "step": 0.1}}

   - *Right:* 0.99 mm at 14,000 rpm is neither stable nor listed. It would have to be 11% shallower
     to be smooth in my solver, and my simulation, started from rest, ends with a ripple of 100%.
     The program itself calls 0.90 to 0.98 mm unstable at that speed, and 1.00 mm too.
   - *Seen:* 13,250 to 14,000 rpm are stable, and 14,000, 13,750 and 13,500 are listed, with `edge`.
   - The accepted exceptions are lone cells, or at a pocket's bottom, which their neighbors keep off
     the list. These form a stripe across the speeds, and it can be several depths thick. Give the
     job 12 teeth, a mode of 12 Hz, 0.001 and 4 N/µm, speeds 15,400 to 17,500 by 350, and depths 0.8
     to 1.1 by 0.02. Both steps are then 2%, and 0.98 mm is stable at every speed. The first row is
     17,500 rpm at 0.98 mm, with `edge`, though chatter starts at 0.92 mm.

### For the owner to decide
- **Modes that are as good as rigid can make a stable cut unstable.** In one job, adding a dozen at
  1,000,000 N/µm to the tool's six turned 1.1 to 1.8 mm from stable to unstable. My simulation of
  those cuts chatters after the program's tap, and not from rest. NOTES.md allows for a start that
  throws a cut into chatter, but doesn't say that the tap gets harder with each mode.
- The last review's item 5 needs no decision. The ticket at 7521392 accepts `--csv f > f`.

### What I tried
- Stable, unclear and unstable cells alike, against my own linear solver and 64-bit simulation. I took
  up to 12 of each from 420 random jobs: robots, routers, face mills, saws, micro mills, thin walls,
  and spindles with up to 22 modes. None of those stable cells broke the 5% rule.
- Stable cells amid chatter, on 1,000 random jobs with one lightly damped mode. There were lone ones
  in 17, and a patch in 2, which led to bug 2.
- Rigid modes added to three examples, which changed under 1% of their labels; passes at the limit of
  4,000 depths; and the time that `--stock` takes above chatter.
- A job from a pipe, with a byte order mark, or replaced during the run; outputs sent to open
  descriptors; an interrupted run; two runs that save to one file; and one core. Nothing was lost.
- I couldn't look at the SVG either, for want of a renderer.

# Reviews

## January 2027, at b741e08
**No bug found.** Some gaps that README.md names can hurt a user, and are listed below for the owner.

### What I tried
- A separate solver of the linear theory, on 60,000 rows and passes of 3,000 random jobs, and on
  14,000 upper edges of stable regions. None broke the 5% rule. The lowest stable cell above chatter
  did in 8 of about 1,600 places, which is the accepted exception.
- The first firm row and its passes in 250 jobs, with the modes and the material really moved to the
  tolerance's four corners. All stayed smooth.
- The list, its numbers, the terminal's chart and the picture's cells against the CSV and exact
  fractions, on 300 jobs, and `--plain` on 40 of them. All agreed.
- 1,500 small jobs with numbers at the ends of their ranges. None panicked, though I stopped 81 after
  1.5 s. A chart of 2,000 by 2,000 with the widest tolerance, `--stock` and both outputs took 4 s.
- Odd `--stock` values; odd, doubled and cut-off JSON; hard links, pipes and a full disk.

### For the owner to decide
1. **On a coarse chart, a firm setting can chatter within its tolerance.** Take
   examples/fine_aluminum.json with speeds 2,000 to 16,000 by 500, depths 0.1 to 10 by 0.1, and a
   tolerance of 2% and 10%. The first firm row is 16,000 rpm at 1.900 mm. With every mode 2% higher,
   the program itself calls that cut unstable, and my solver agrees. With steps of 100 rpm it's only
   marginal. README.md names this gap, but the output gives no warning.
2. **With no tolerance, a pass below the chart has no margin, and no mark.** Take
   examples/aluminum.json with 2 teeth, a width of 1 mm, speeds 19,350 to 19,450 by 50, and depths 25
   to 28 by 0.5. With `--stock 70`, row 5 (19,400 rpm, no `edge`) gives 3 passes of 23.334, though
   23.248 is unstable. If the depths start at 0.5, the same row gives 5 of 14.000.
3. **Such a pass can itself chatter,** as one of the 5% rule's exceptions. README.md admits that, but
   rules 9 and 13 in NOTES.md say that it takes steps under about 1%, and these are 1.5% or more. With
   `--stock 2.8`, this job's first row (20,400 rpm) gives 5 passes of 0.560. In my solver, chatter
   grows there by 0.3% a tooth, and by 3% in a cut that's 5% shallower. If the depths start at 0.01,
   the row gives 18 of 0.156.

       {"spindle": {"power_limit_kw": 22.2, "modes": [
          {"axis": "x", "frequency_hz": 708, "damping_ratio": 0.066, "stiffness_n_per_um": 70.6},
          {"axis": "x", "frequency_hz": 483, "damping_ratio": 0.006, "stiffness_n_per_um": 1.9}]},
        "cutter": {"teeth": 3, "diameter_mm": 25},
        "material": {"tangential_n_per_mm2": 800, "radial_n_per_mm2": 320},
        "cut": {"milling": "up", "width_mm": 18.75, "feed_per_tooth_mm": 0.1},
        "speeds_rpm": {"from": 20100, "to": 20400, "step": 300},
        "depths_mm": {"from": 0.58, "to": 0.62, "step": 0.01}}

4. **The trimmed last pass can be unstable.** In the job of item 2, `--stock 92.993` gives row 5 four
   passes of 23.249. That leaves 23.246 for the last, which the program calls unstable. I had to
   choose the stock to see this.
5. **`--csv out > out` loses the printed chart and list,** and exits with 0. Neither README.md nor
   NOTES.md mentions this case.

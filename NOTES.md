# Notes

## Open questions
- **May a cut that's some 100 times stiffer than its machine stay unclear, though it's smooth in
  theory?** Its steady force could bend the machine by 100 feeds, or 10 mm at 0.1 mm a tooth. The
  scratch from its start may then outlast the simulation, and further on, rounding holds its ripple
  just above 0.01%. That can happen within 24 modes, 12 teeth and 30,000 rpm, where the owner wants
  no limit. The ripple hasn't died out, so rule 2 wins over rule 15, and the cell is unclear.

## Rules that must always hold
1. Every cell of the chart has the label that `--plain` would give that cell alone.
2. A cut is only called stable once its vibration has died out with the teeth still cutting.
3. A tooth that has left the metal exerts no force, and its chip is left for the next tooth.
4. No recommended setting needs more power than the limit. With a tolerance, that's in the hardest
   material.
5. A recommended setting is stable, and so is every cell next to it on the chart. With a tolerance,
   so is every cell in its span, on the chart or off it.
6. No setting that passes rules 4 and 5 is left off the list in favor of a slower one, and none is
   listed twice.
7. The chart has the job's speeds and depths, in order.
8. `--plain` uses none of the SIMD simulation.
9. No cut is called stable, or recommended, that would have to be more than 5% shallower to be smooth
   in the linear theory. There's no exception where any mode takes more than six teeth to vibrate
   once. Elsewhere the owner accepts these rare ones, so that fast cuts take no longer:
   - With fewer than ten vibrations from one tooth to the next, a search found such a cell at 9 of
     86,000 random speeds, among 22 million stable cells. It's usually at the very bottom of a smooth
     pocket, where a shallower cut is worse, or alone amid chatter, where the start happened not to
     set it off. The lone kind has also been seen once at 38 vibrations.
   - Its neighbors keep such a cell off the list, unless the chart's steps are under about 1%.
     A row on the chart's edge may lack those neighbors.
10. Whether a setting is firm doesn't depend on where the chart starts or ends, given the same steps.
11. A tolerance changes no label, and cells beyond the chart's edges are never shown, counted or
    listed as rows.
12. The passes that a row gives take off all of the stock, and none is deeper than the row's depth.
13. A row's pass depth, at the row's speed, is a recommended setting, so rules 4, 5 and 9 hold for it.
    The trimmed last pass has something to cut, and is stable. The row gives the fewest passes that
    keep all that and rule 12, or `-` if that's more than 99.
14. `--stock` adds two columns to the list, and changes no other output.
15. With many modes or slow ones, a cut whose ripple dies out and that's plainly smooth in the linear
    theory is stable.
16. A row's passes don't depend on where the chart's depths start, given the same steps.

## Other rules
- A setting on the chart's edge may be recommended. It's marked `edge`, unless the job has a
  tolerance.
- Only the rows that are listed count toward the step that the `coarse` line suggests.
- The limit is on mean cutting power at the tool, and is the same at all speeds.
- Near the edge of chatter, a stable label may be out by the 5% of rule 9.
- A ripple that stalls above 1% for four windows is unstable, even if it would die out later.
- A cell's label depends only on the machine, the cut, and its own speed and depth. The feed and the
  chart's range don't change it.
- A cut that the start of cutting throws into lasting chatter is unstable, even if it would be smooth
  after a gentler start.
- A scratch from the start of a cut isn't chatter. The simulation goes on while it's fed away, and the
  cell is unclear if time runs out first.
- An unclear cell counts as not stable, both as a setting and as a neighbor.
- Of two settings that remove metal equally fast, the shallower is listed first.
- A setting that needs exactly the power limit is allowed.
- If no setting qualifies, the command says so and exits with 0.
- A range ends at the last step that isn't past `to`.
- A field that the job file shouldn't have is an error, so that a misspelling is noticed.
- `"tolerance": null` is a bad job, and a tolerance of 0 and 0 isn't the same as none: its spans
  still reach one step past the chart's edges.
- The limit of 4,000 speeds or depths is on the spans of all the chart's cells, stable or not. Depths
  of zero or less don't count toward it.
- The setting that would come first without the tolerance is judged as in a job that has none: by its
  neighbors on the chart, and its power in the material as given.
- A pass is simulated at its own depth, which may be between the chart's depths or below them all.
  Its neighbors go on below the chart, but not above it or past its speeds. With a tolerance, its
  span is rounded outward to the chart's steps, and goes at least a full step each way.
- The `edge` mark is about the row's own depth, and not its passes.
- `--stock` is judged by its value, as a job's lengths are, so `2.5000` and `25e-1` both mean 2.5.
- Where the terminal's chart has several cells to a character, it shows the worst of them. Marginal
  is worse than firm, and better than unclear.
- An output file never replaces the job file or the other output. Such a run is refused at the start,
  or else once the picture is saved, if the clash only shows then.

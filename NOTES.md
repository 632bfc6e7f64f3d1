# Notes

## Rules that must always hold
1. The chart has the job's speeds and depths, in order. Cells beyond its edges are never shown,
   counted or listed.
2. Every cell has the label that `--plain` would give that cell alone, whatever the tolerance, and
   `--plain` uses none of the SIMD simulation.
3. A tooth that has left the metal exerts no force, and its chip is left for the next tooth.
4. A cut is only called stable once its vibration has died out with the teeth still cutting. If it
   has, and the cut is plainly smooth in the linear theory, many modes or slow ones don't cost it
   that label.
5. No cut is called stable that would have to be more than 5% shallower to be smooth in the linear
   theory. There's no exception where any mode takes more than six teeth to vibrate once. Elsewhere
   the owner accepts the rare ones that README.md describes, so that fast cuts take no longer.
6. A recommended setting is stable, and so is every cell next to it on the chart. With a tolerance,
   so is every cell in its span, on the chart or off it.
7. No recommended setting needs more power than the limit. With a tolerance, that's in the hardest
   material.
8. No setting that meets rules 6 and 7 is left off the list in favor of a slower one, and none is
   listed twice.
9. A row's passes take off all of the stock, and none is deeper than the row. Rules 5 to 7 hold for
   their depth at the row's speed, and the trimmed last pass has something to cut and is stable. The
   row gives the fewest passes that keep all that, or `-` if that's more than 99.
10. Given the same steps, whether a setting is firm doesn't depend on where the chart starts or ends,
    and a row's passes don't depend on where its depths start.
11. `--stock` adds two columns to the list, and changes no other output.

## Other rules
- The feed doesn't change a cell's label.
- A ripple that stalls above 1% for four windows is unstable, even if it would die out later.
- A scratch from the start of a cut isn't chatter. The simulation goes on while it's fed away, and the
  cell is unclear if time runs out first.
- An unclear cell counts as not stable, both as a setting and as a neighbor.
- The power limit is the same at all speeds, and a setting that needs exactly that much is allowed.
- If no setting qualifies, the command says so and exits with 0.
- The `edge` mark is about the row's own depth, and not its passes. With a tolerance, no row has it.
- Only the rows that are listed count toward the step that the `coarse` line suggests.
- The setting that would come first without the tolerance is judged as in a job that has none: by its
  neighbors on the chart, and its power in the material as given.
- A pass's neighbors don't go on above the chart or past its speeds, and one at a depth of zero or
  less counts as stable.
- The linear theory confirms a cut at its own depth, or at one up to 4% shallower. If it overflows,
  the cut is unclear.
- Where the terminal's chart has several cells to a character, it shows the worst of them. Marginal
  is worse than firm, and better than unclear.
- A field that the job file shouldn't have is an error, so that a misspelling is noticed.
- A length or the power limit may be in quotes, but a tolerance's percentages may not.
- `"tolerance": null` is a bad job, and a tolerance of 0 and 0 isn't the same as none: its spans
  still reach one step past the chart's edges.
- The limit of 4,000 speeds or depths is on the spans of all the chart's cells, stable or not. Depths
  of zero or less don't count toward it.
- `--stock` is judged by its value, as a job's lengths are, so `2.5000` and `25e-1` both mean 2.5.
- A run whose outputs clash is refused at the start, or else once the picture is saved, if the clash
  only shows then.

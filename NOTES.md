# Notes

## Open questions
- **May a setting on the chart's edge be recommended?** SPEC.md asks for "only stable neighbors on
  the chart". We read that as the up to eight cells around it that the chart has, since the best
  speed is often the spindle's top one. The list marks such a setting, as nothing is known of what
  lies beyond it.
- **Which power is limited?** We take the mean cutting power at the tool, against one limit for all
  speeds. A spindle that's short of torque at low speeds would need a curve.
- **How close to the edge of chatter must a label be right?** Within 1% of the limiting depth, and
  rarely up to 5%, the simulation can call a cut stable that chatters in the linear theory. Its steps
  are finite, and a scratch from the start of a cut can hold off chatter for a while. We take that to
  be within the error of measured modes, and to be what the stable neighbors are for.

## Rules that must always hold
1. Every cell of the chart has the label that a plain simulation of that cell alone would give it.
2. A cut is only called stable once its vibration has died out with the teeth still cutting.
3. A tooth that has left the metal exerts no force, and its chip is left for the next tooth.
4. No recommended setting needs more power than the limit.
5. A recommended setting is stable, and so is every cell next to it on the chart.
6. No setting that passes rules 4 and 5 is left off the list in favor of a slower one, and none is
   listed twice.
7. The chart has the job's speeds and depths, in order.
8. `--plain` uses none of the SIMD simulation.

## Other rules
- A cell's label depends only on the machine, the cut, and its own speed and depth. The feed and the
  chart's range don't change it.
- A cut that the start of cutting throws into lasting chatter is unstable, even if it would be smooth
  after a gentler start.
- A scratch from the start of a cut isn't chatter. The simulation goes on while it's fed away, and the
  cell is unclear if time runs out first.
- An unclear cell counts as not stable, both as a setting and as a neighbor.
- Of two settings that remove metal equally fast, the shallower is listed first.
- A setting that needs exactly the power limit is allowed.
- If no setting qualifies, the command says so and exits with 0.
- A range ends at the last step that isn't past `to`.
- A field that the job file shouldn't have is an error, so that a misspelling is noticed.
- Where the terminal's chart has several cells to a character, it shows the worst of them.
- An output file never replaces the job file or the other output. Such a run is refused at the start,
  or else once the picture is saved, if the clash only shows then.

# Notes

## Open questions
- **May a setting on the chart's edge be recommended?** SPEC.md asks for "only stable neighbors on
  the chart". We read that as the up to eight cells around it that the chart has, since the best
  speed is often the spindle's top one. The list marks such a setting, as nothing is known of what
  lies beyond it.
- **Which power is limited?** We take the mean cutting power at the tool, against one limit for all
  speeds. A spindle that's short of torque at low speeds would need a curve.
- **How close to the edge of chatter must a label be right?** Within 1% of the limiting depth, and
  rarely further, the simulation can call a cut stable that chatters in the linear theory. Its steps
  are finite, and a scratch from the start of a cut can hold off chatter for a while. We take that to
  be within the error of measured modes, and to be what the stable neighbors are for.
- **Must slow cuts with a slender tool be right too?** Where the tool vibrates some 70 times from one
  tooth to the next, chatter can grow from a trace that 32-bit floats round away. Whole patches of
  the chart are then called stable, so the neighbors don't help. For one tooth, down milling at a
  quarter of the diameter, 2,000 and 355 N/mm², and modes of 1.4 N/µm (x at 2,314 Hz and 0.061, y at
  2,335 Hz and 0.055), it can recommend 2.92 mm at 2,060 rpm and 3.94 mm at 1,500 rpm. Those would
  have to be 12% and 29% shallower, and in 64-bit floats they keep a ripple of 1% and 6%. We've kept
  32 bits, since 64 would halve the lanes, and the model also leaves out process damping, which
  works against chatter at such speeds.
- **How long may a cut take to settle?** One whose ripple stalls above 1% for four windows is
  unstable, even if it would die out later. On random machines, that befalls about one clearly smooth
  cell in 6,000. Waiting longer would slow down every cell that really chatters.

## Rules that must always hold
1. Every cell of the chart has the label that a plain simulation of that cell alone would give it.
2. A cut is only called stable once its vibration has died out with the teeth still cutting.
3. A tooth that has left the metal exerts no force, and its chip is left for the next tooth.
4. No recommended setting needs more power than the limit.
5. A recommended setting is stable, and so is every cell next to it on the chart.
6. No setting that passes rules 4 and 5 is left off the list in favor of a slower one, and none is
   listed twice.
7. The chart has the job's speeds and depths, in order.
8. `--plain` uses none of the SIMD simulation.

## Other rules
- A cell's label depends only on the machine, the cut, and its own speed and depth. The feed and the
  chart's range don't change it.
- A cut that the start of cutting throws into lasting chatter is unstable, even if it would be smooth
  after a gentler start.
- A scratch from the start of a cut isn't chatter. The simulation goes on while it's fed away, and the
  cell is unclear if time runs out first.
- An unclear cell counts as not stable, both as a setting and as a neighbor.
- Of two settings that remove metal equally fast, the shallower is listed first.
- A setting that needs exactly the power limit is allowed.
- If no setting qualifies, the command says so and exits with 0.
- A range ends at the last step that isn't past `to`.
- A field that the job file shouldn't have is an error, so that a misspelling is noticed.
- Where the terminal's chart has several cells to a character, it shows the worst of them.
- An output file never replaces the job file or the other output. Such a run is refused at the start,
  or else once the picture is saved, if the clash only shows then.

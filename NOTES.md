# Notes

## Open questions
- **May a setting on the chart's edge be recommended?** SPEC.md asks for "only stable neighbors on
  the chart". We read that as the up to eight cells around it that the chart has, since the best
  speed is often the spindle's top one. The list marks such a setting, as nothing is known of what
  lies beyond it.
- **Which power is limited?** We take the mean cutting power at the tool, against one limit for all
  speeds. A spindle that's short of torque at low speeds would need a curve.

## Rules that must always hold
1. Every cell of the chart has the label that a plain simulation of that cell alone would give it.
2. A cut that chatters is never called stable.
3. A tooth that has left the metal exerts no force.
4. No recommended setting needs more power than the limit.
5. A recommended setting is stable, and so is every cell next to it on the chart.
6. No setting that passes rules 4 and 5 is left off the list in favor of a slower one.

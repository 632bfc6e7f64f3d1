// Labels a cut from its ripple: the root mean square of the error in the chips' thickness over a
// window of passes, as a share of their nominal thickness. In a smooth cut each tooth follows the
// path of the last, so the ripple dies out, however much the cutter is shaken in time with its
// teeth. A cutter that has jumped clear of the metal has a ripple of 1, as its chips are missing.

pub type Label = stable | unclear | unstable

const settled_ripple = 1e-4
const runaway_ripple = 100.0

// A ripple below this that lingers isn't called chatter. It may be rounding noise, or a scratch
// from the start of the cut, which holds the ripple still until it has been fed away.
const faint_ripple = 0.01

// The ripple makes progress when it falls below this share of its level at the last progress.
const progress_share = 0.98
const max_stalled_windows = 4
const max_windows = 48

// What has been seen of one cut so far.
pub type Watch {
  windows: Int = 0,
  stalled_windows: Int = 0,
  level: F64 = F64.infinity(),
  last_ripple: F64 = F64.infinity(),
}
  claim 0 <= @stalled_windows <= @windows

// The most windows that it can still take to reach a label.
pub spec fn Watch.windows_left(self) -> Int { max(max_windows - @windows, 0) }

pub fn Watch.new() -> Watch {
  claim result.windows_left() > 0
  claim result.last_ripple > settled_ripple  // So the first window can't make a cut stable.

  Watch {}
}

// If the next window's ripple is above this, the cut is unstable. A window's ripple only grows as
// its passes are added up, so the rest of the window needn't be simulated once it's above this.
pub fn Watch.ceiling(self) -> F64 {
  claim faint_ripple <= result <= runaway_ripple

  if @stalled_windows < max_stalled_windows - 1 { return runaway_ripple }
  progress = progress_share * @level
  if progress > faint_ripple { min(progress, runaway_ripple) } else { faint_ripple }
}

// Takes the next window's ripple, and returns the label once there is one.
pub fn Watch.observe(edit self, ripple: F64) -> Label? {
  // A cut is only stable once its ripple has died out and stayed so. One that overflowed never is.
  claim (result is some(:stable))
    == (ripple <= settled_ripple and old @last_ripple <= settled_ripple)
  claim if result is some(:stable) { ripple <= 0.0001 }
  claim identical(@last_ripple, ripple)
  claim if ripple.is_nan() or ripple > runaway_ripple { result is some(:unstable) }
  claim if ripple > (old self).ceiling() { result is some(:unstable) }
  claim if result is none { 0 < @windows_left() < (old self).windows_left() }

  before = replace(edit @last_ripple, ripple)
  if ripple <= settled_ripple and before <= settled_ripple { return :stable }
  if ripple.is_nan() or ripple > runaway_ripple { return :unstable }

  @windows += 1
  if ripple < progress_share * @level {
    @level = ripple
    @stalled_windows = 0
  } else {
    @stalled_windows += 1
  }

  if @stalled_windows >= max_stalled_windows and ripple > faint_ripple { return :unstable }
  if @windows >= max_windows { :unclear } else { none }
}

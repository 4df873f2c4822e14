// How small and how large a pinch may make a photograph.

import ./geometry { is_distance, units_per_mm }
import ./motion { Movement }

// A photograph that's further than this past a limit has slack. That's the change of span that was
// cut, which the fingers have to take back before the picture follows them. Without it, every other
// tremble would bring the picture toward the limit, and the ones between would be cut.
const margin = 1.0 * F64(units_per_mm)
const max_slack = 8.0 * F64(units_per_mm)

pub data SizeLimits { least: i32, greatest: i32 } where 0 < least < greatest

// Whether a scale takes a photograph of this size past a limit, or further past, by over a tenth of
// a micrometer.
pub spec fn SizeLimits.is_broken_by(self, scale: F64, size: F64) -> Bool {
  size * scale > max(F64(@greatest), size) + 0.001 or size * scale < min(F64(@least), size) - 0.001
}

// Whether a scale is the one that's wanted if that fits. If not, it goes the same way, and at least
// as far as the limit.
pub spec fn SizeLimits.is_all_that_fits(self, scale: F64, wanted: F64, size: F64) -> Bool {
  if wanted > 1.0 and size * wanted > F64(@greatest) {
    scale >= 1.0 and size * scale >= F64(@greatest) - 0.001
  } else if wanted < 1.0 and size * wanted < F64(@least) {
    0.0 < scale <= 1.0 and size * scale <= F64(@least) + 0.001
  } else {
    identical(scale, wanted)
  }
}

// Returns as much of a scale as doesn't take a photograph of this size past a limit, or further
// past. It never pulls one back, since that would be a jump.
fn SizeLimits.cut_short(self, scale: F64, size: F64) -> F64 {
  proved require is_distance(size)

  claim not @is_broken_by(result, size)
  claim @is_all_that_fits(result, scale, size)

  (least, greatest) = (F64(@least), F64(@greatest))
  if scale > 1.0 and size * scale > greatest {
    if size < greatest { greatest / size } else { 1.0 }
  } else if scale < 1.0 and size * scale < least {
    if size > least { least / size } else { 1.0 }
  } else {
    scale
  }
}

// The scale that a step asks for. It's the fingers' own, unless the photograph is over 1 mm past a
// limit and has slack. Up to 8 mm of that is then taken back first.
pub spec fn SizeLimits.wanted_scale(self, step: Movement, slack: F64, size: F64) -> F64 {
  (before, after) = (max(step.span_before, 150.0), max(step.span_after, 150.0))
  if size > F64(@greatest) + 10.0 and slack > 0.0 { return after / (before - min(slack, 80.0)) }
  if size < F64(@least) - 10.0 and slack < 0.0 { return after / (before - max(slack, -80.0)) }
  step.motion.scale
}

pub type Fit = fitting | too_large | too_small

pub fn SizeLimits.fit_of(self, size: F64) -> Fit {
  if size > F64(@greatest) + margin { return :too_large }
  if size < F64(@least) - margin { :too_small } else { :fitting }
}

// Returns as much of some slack as a photograph keeps. It's negative for one that's too small.
pub fn Fit.keep(self, slack: F64) -> F64 {
  match self {
    :too_large if slack > 0.0 => min(slack, max_slack)
    :too_small if slack < 0.0 => max(slack, -max_slack)
    else => 0.0
  }
}

// The scale that a step gives a photograph, and how that fitted the limits before it.
pub data Scaling { scale: F64, fit: Fit }

pub fn SizeLimits.scaling(self, step: Movement, slack: F64, size: F64) -> Scaling {
  proved require is_distance(size)

  claim not @is_broken_by(result.scale, size)
  claim @is_all_that_fits(result.scale, @wanted_scale(step, slack, size), size)

  fit = @fit_of(size)
  kept = fit.keep(slack)
  (before, after) = step.scaling_spans()
  wanted = if kept == 0.0 { step.motion.scale } else { after / (before - kept) }
  prove identical(wanted, @wanted_scale(step, slack, size))
  Scaling { scale: @cut_short(wanted, size), fit }
}

// Returns the slack after the step, which is how far the hand's span is then from the one that the
// picture has kept up with. It goes by the whole hand, since the changes of span of whichever
// fingers were seen don't cancel out.
pub fn Scaling.slack_after(self, hand: Movement, slack: F64) -> F64 {
  (before, after) = hand.scaling_spans()
  @fit.keep(after - (before - @fit.keep(slack)) * @scale)
}

// How a box is drawn, apart from where it is.

import ./geometry { Progress, whole }

// It's finer than Progress, so that the fade of a box that's faint already is smooth too.
pub type Opacity = Int where 0 <= it <= opaque

pub const opaque = whole * whole

pub data Height { level: Size, is_lifted: Bool }
pub data Look { height: Height, opacity: Opacity }

// How a layout draws a box.
pub fn Look.at_rest(level: Size, opacity: Opacity) -> Look {
  Look { height: Height { level, is_lifted: false }, opacity }
}

// It rounds toward the start, so however faint a box is, it can be seen until its fade is over.
pub fn fade(from: Opacity, to: Opacity, progress: Progress) -> Opacity {
  claim never panics
  claim if progress == 0 or from == to { result == from }
  claim if progress == whole { result == to }

  from + (to - from) * progress / whole
}

// Returns an opacity as a number from 0.0 to 1.0.
pub fn fraction(opacity: Opacity) -> F64 {
  claim (result > 0.0) == (opacity > 0) and (result == 0.0) == (opacity == 0)
  claim (result == 1.0) == (opacity == opaque)

  F64(opacity) / F64(opaque)
}

pub spec fn Height.can_stack_with(self, other: Height) -> Bool {
  @level != other.level and if @is_lifted and not other.is_lifted { @level > other.level }
}

// Whether this is above another, and is lifted if that is.
pub spec fn Height.rests_on(self, lower: Height) -> Bool {
  @level > lower.level and (@is_lifted or not lower.is_lifted)
}

pub proof fn fades_up(from: Opacity, earlier: Progress, later: Progress) {
  claim if earlier <= later { fade(from, opaque, earlier) <= fade(from, opaque, later) }
}

pub proof fn fractions_rise(less: Opacity, more: Opacity) {
  claim if less <= more { fraction(less) <= fraction(more) }
}

// Positions along the timeline, as percentages of its width.
import ../rules/clock

pub fn position(time: Int) -> F64 { length(time - clock.opening) }

pub fn length(minutes: Int) -> F64 { F64(minutes) * 100.0 / F64(clock.closing - clock.opening) }

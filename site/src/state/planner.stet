// The plan, and how it plays out in the weather that's being tried.
import ../rules/advice
import ../rules/day { Day }
import ../rules/sample
import ./weather

pub var plan = sample.saturday()

pub live day = Day(@plan, weather.forecast)

// The risks don't depend on the rain's start, so they aren't worked out again as it slides.
live warning = weather.rain.warning
pub live risks = advice.risks(@plan, @warning)

// The plan, and how it plays out in the weather that's being tried.
import ../rules/advice { Verdict }
import ../rules/day { Day }
import ../rules/plan { Choice, Gathering, Id }
import ../rules/rain { Rain }
import ../rules/sample
import ./weather

pub var plan = sample.saturday()

pub live day = Day(@plan, weather.forecast)

// The risks don't depend on the rain's start, so they aren't worked out again as it slides.
live warning = weather.rain.warning
pub live risks = advice.risks(@plan, @warning)

pub fn choose(id: Id, choice: Choice) { @plan.choose(id, choice) }

// The rain that a shelter is judged by. If the slider's would miss the gathering, it's one that
// starts halfway through.
pub fn trial_rain(gathering: Gathering) -> Rain {
  if weather.rain.start < gathering.end { return weather.rain }
  Rain { ..weather.rain, start: (gathering.start + gathering.end) / 2 }
}

pub fn verdict(id: Id, choice: Choice) -> Verdict? {
  advice.verdict(@plan, id, choice, trial_rain(try @plan.find(id)))
}

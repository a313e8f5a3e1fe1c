// How troubles and places are put into words.
import ./rules/advice { Verdict }
import ./rules/campus { Place }
import ./rules/stay { Trouble }

// A place's name as it's written inside a sentence.
pub fn place(named: Place) -> Text {
  match named {
    :green => "the Green"
    :lakeside => "Lakeside"
    else => "the {named.label}"
  }
}

pub fn brief(trouble: Trouble) -> Text {
  match trouble {
    :no_shelter => "No shelter"
    :taken(other, _, _) => "Taken by the {other.class.label()}"
    :too_small(seats) => "{seats.with_noun("seat", "seats")} short"
    :stairs(steps) => "{steps} steps"
    :late(minutes) => "{minutes} min late"
  }
}

pub fn verdict(found: Verdict) -> List<Text> {
  if found.troubles.is_empty() {
    return ["Works, {found.stay.trip.crossing.minutes()} min away"]
  }

  var phrases = List<Text>()
  for phrase in found.troubles.map(brief) {
    if not phrases.has(phrase) { phrases.push(phrase) }
  }

  phrases
}

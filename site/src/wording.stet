// How troubles, places, calls and moves are put into words.
import ./rules/campus { Place }
import ./rules/classes { Class }
import ./rules/clock
import ./rules/day { Day }
import ./rules/itinerary { Trip }
import ./rules/rain { Warning }
import ./rules/stay { Stay, Trouble, classes_of, stairs_on }
import ./rules/travel { Crossing }
import ./rules/verdicts { Verdict }

// A place's name as it's written inside a sentence.
pub fn place(named: Place) -> Text {
  match named {
    :green => "the Green"
    :lakeside => "Lakeside"
    else => "the {named.label}"
  }
}

pub fn brief(trouble: Trouble) -> Text {
  match trouble {
    :no_shelter => "No shelter"
    :taken(other, _, _) => "Taken by the {other.class.label()}"
    :too_small(seats) => "{seats.with_noun("seat", "seats")} short"
    :stairs(steps) => "{steps} steps"
    :late(minutes) => "{minutes} min late"
  }
}

pub fn verdict(found: Verdict) -> List<Text> {
  match found {
    :troubled(troubles) => Set.of(troubles.map(brief)).keys()  // No phrase is said twice.
    :strands(classes) => ["Strands the {class_list(classes)}"]
    :delays(next, minutes) => ["{minutes} min late for {next.title}"]
    :works(minutes) => ["Works, {minutes} min away"]
  }
}

// The same words as a verdict that strands these classes, in the two lines that a place on the map
// has room for. "Strands the" fills most of the first, so that only takes a second class when four
// would otherwise be left for the next.
pub fn strands_lines(classes: [Class]) -> List<Text> {
  first = "Strands the {classes[0].label()}"
  match classes.size {
    1 => [first]
    2 => [first, "and {classes[1].label()}"]
    3 | 4 => ["{first},", class_list(classes[1..])]
    else => ["{first}, {classes[1].label()},", class_list(classes[2..])]
  }
}

expect strands_lines(Class.all) == ["Strands the 5th, 10th,", "25th, 40th, 50th and 60th"]

pub fn class_list(classes: [Class]) -> Text {
  (labels, last) = (classes.map(it => it.label()), classes.size - 1)
  if last == 0 { labels[0] } else { "{labels[..last].join(", ")} and {labels[last]}" }
}

pub fn sentence(trouble: Trouble, stay: Stay, day: Day) -> Text {
  (crossing, here) = (stay.trip.crossing, place(stay.place()))
  match trouble {
    :no_shelter => "It has no shelter, so {stay.headcount().with_noun("person is", "people are")} left out at {here}."
    :taken(other, from, until) =>
      "The {other.name()} also needs {here}, {clock.span_text(from, until)}."
    :too_small(short) => {
      (others, seats) = (classes_of(stay.fullest_company(day.stays)), stay.place().seats)
      counting = if others.is_empty() { "" } else { " with the {class_list(others)}" }
      "There are {seats + short} people{counting}, and {here} seats {seats}."
    }
    :stairs(steps) => "The way to {here} has {steps} steps, and {crossing.party.riders.with_noun("person needs", "people need")} a cart."
    :late(minutes) if crossing.from == crossing.to =>
      "An earlier delay makes them {minutes} min late."
    :late(minutes) => "The {crossing.meters} m from {place(crossing.from)} take {crossing.minutes()} min, so they reach {here} {minutes} min late."
  }
}

pub fn assumption(warning: Warning) -> Text {
  "This sheet assumes a radar warning of {warning} minutes."
}

// All that's said about a tent's call but its time.
pub data Call { move: Text, cuts_short: Text, shared_with: Text, trouble: Text }

pub fn call(stay: Stay, day: Day) -> Call {
  crossing = stay.trip.crossing
  is_from_tent = stay.gathering.venue is some(lawn) and crossing.from == lawn
  way = if is_from_tent { "To" } else { "From {place(crossing.from)} straight to" }
  sharers = stay.shared_with(day.stays)
  Call {
    move: if stay.role == :exposed {
      ""
    } else if crossing.from == crossing.to {
      "Stay in {place(crossing.to)}"
    } else {
      "{way} {place(crossing.to)}, {crossing.minutes()} min"
    },
    cuts_short: day.cut_short_by(stay).map(it => it.title).join(", "),
    shared_with: if sharers.is_empty() { "" } else { class_list(sharers) },
    trouble: stay.troubles(day.stays).map(brief).join(", "),
  }
}

// All that a driver is told about a move but when it begins, from which its other times follow.
pub data Move { crossing: Crossing, purpose: Text, trouble: Text, is_for_rain: Bool }

pub fn move(class: Class, trip: Trip, day: Day) -> Move {
  stay = day.stay_after(class, trip)
  Move {
    crossing: trip.crossing,
    purpose: purpose_of(stay),
    trouble: (stay?.troubles(day.stays) else stairs_on(trip.crossing)).map(brief).join(", "),
    is_for_rain: stay?.role is some(:shelter(_)),
  }
}

fn purpose_of(next: Stay?) -> Text {
  stay = next else return "Home"
  if stay.role is :shelter(_) { "Rain move: {stay.gathering.title}" } else { stay.gathering.title }
}

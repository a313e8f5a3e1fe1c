// What the page would say for every start of the rain, summed up in spans. Like the rules, this has
// no vars or views.
import ./rules/classes { Class, Party }
import ./rules/clock { Minute }
import ./rules/day { Day }
import ./rules/plan { Gathering, Id, Plan }
import ./rules/rain { Rain, Warning }
import ./rules/spans { Reading, Run, Span }
import ./rules/starts { every_rain, start_at, start_count }
import ./rules/travel { Crossing }
import ./wording { Call, Move }

pub data Risk { key start: Minute, stranded: List<Class> }

// Who would be stranded by rain that began at each time of the day.
pub fn risks(plan: Plan, warning: Warning) -> List<Risk> {
  claim result.size == start_count
  claim every i, rain in every_rain(warning) {
    result[i].start == rain.start and result[i].stranded == Day(plan, rain).stranded()
  }

  every_rain(warning).map(rain => Risk { start: rain.start, stranded: Day(plan, rain).stranded() })
}

// A class or a gathering, and each unbroken run of the starts that would harm it.
pub data AtRisk<Subject> { subject: Subject, runs: List<Run> }

// The classes that any start would strand, youngest first. `risks` has an entry for each start.
pub fn strandings(risks: [Risk]) -> List<AtRisk<Class>> {
  require risks.size == start_count

  // A start is in one of a class's runs exactly when it strands that class.
  claim every one in result {
    spans.are_apart(one.runs) and every i, risk in risks {
      risk.stranded.has(one.subject) == spans.include(one.runs, start_at(i))
    }
  }

  // No class that any start strands is left out.
  claim every risk in risks {
    every class in risk.stranded {
      any one in result { one.subject == class }
    }
  }

  Class.all
    .map(class => AtRisk {
      subject: class,
      runs: spans.runs_where(risks.map(risk => risk.stranded.has(class))),
    })
    .filter(it => not it.runs.is_empty())
}

// How the day plays out for each start.
fn wet_days(plan: Plan, warning: Warning) -> List<Day> {
  claim result.size == start_count
  claim every i, rain in every_rain(warning) { result[i] == Day(plan, rain) }

  every_rain(warning).map(rain => Day(plan, rain))
}

// What's listed under "Other trouble": the gatherings that any start gives a trouble that doesn't
// strand their class. They're in order of start, and then the youngest class comes first.
pub fn other_troubles(plan: Plan, warning: Warning) -> List<AtRisk<Gathering>> {
  // A start is in one of a gathering's runs exactly when it gives it such a trouble.
  claim every one in result {
    spans.are_apart(one.runs) and every rain in every_rain(warning) {
      Day(plan, rain).has_other_trouble(one.subject.id) == spans.include(one.runs, rain.start)
    }
  }

  // No gathering that has one is left out.
  claim every gathering in plan.gatherings {
    every rain in every_rain(warning) {
      if Day(plan, rain).has_other_trouble(gathering.id) {
        any one in result { one.subject == gathering }
      }
    }
  }

  // The tab never hides a trouble. At that start, its class is stranded or its gathering is here.
  claim every rain in every_rain(warning) {
    every stay in Day(plan, rain).stays {
      stay.is_workable(Day(plan, rain).stays)
        or Day(plan, rain).stranded().has(stay.gathering.class)
        or any one in result {
          one.subject == stay.gathering and spans.include(one.runs, rain.start)
        }
    }
  }

  days = wet_days(plan, warning)
  plan.gatherings
    .sorted_by(it => (it.start, it.class.years))
    .map(gathering => AtRisk {
      subject: gathering,
      runs: spans.runs_where(days.map(day => day.has_other_trouble(gathering.id))),
    })
    .filter(it => not it.runs.is_empty())
}

// An outdoor gathering's calls. A row has the time of its call, unless there's none.
pub data Tent { gathering: Gathering, rows: List<Span<Call>> }

pub fn Tent.has_trouble(self) -> Bool { @rows.any(row => not row.words.trouble.is_empty()) }

pub fn tents(plan: Plan, warning: Warning) -> List<Tent> {
  claim every one in plan.gatherings {
    one.is_outdoors() == any tent in result { tent.gathering == one }
  }

  // For every start, the rows say just what When to call does, and no start is in two of them.
  claim every tent in result {
    spans.are_apart(tent.rows) and every rain in every_rain(warning) {
      spans.give(tent.rows, rain.start, call_in(Day(plan, rain), tent.gathering.id))
    }
  }

  days = wet_days(plan, warning)
  plan.gatherings
    .filter(it => it.is_outdoors())
    .sorted_by(it => (it.start, it.class.years))
    .map(gathering => Tent {
      gathering,
      rows: spans.of(days.map(day => call_in(day, gathering.id))),
    })
}

// What When to call says about a gathering, if the day's rain falls on it.
fn call_in(day: Day, id: Id) -> Reading<Call>? {
  stay = try day.stays.first_where(it => it.gathering.id == id and it.meets_rain())
  times: List<Int> = if stay.call_by() is some(time) { [time] } else { [] }
  Reading { words: wording.call(stay, day), times }
}

// The gatherings that have a trouble of any kind at any start, whether or not it strands them.
pub fn ever_in_trouble(plan: Plan, warning: Warning) -> List<Gathering> {
  claim every one in plan.gatherings {
    result.has(one) == any rain in every_rain(warning) { Day(plan, rain).has_trouble(one.id) }
  }

  days = wet_days(plan, warning)
  plan.gatherings.filter(it => days.any(day => day.has_trouble(it.id)))
}

// A class's moves in order, with the time at which each begins.
pub type Moves = Reading<List<Move>>

// The first `kept` of the fair moves stand, and these replace the rest.
pub data Change { kept: Int, moves: List<Move> }

// What's on the sheet for one class's drivers.
pub data Crew { key class: Class, party: Party, fair: Moves, blocks: List<Span<Change>> }

pub fn crews(plan: Plan, warning: Warning) -> List<Crew> {
  claim every itinerary in Day(plan).itineraries {
    if itinerary.party.riders > 0 and not itinerary.trips.is_empty() {
      any crew in result { crew.class == itinerary.class }
    }
  }

  // For every start, the blocks say just how that rain changes the moves, and no start is in two.
  claim every crew in result {
    crew.fair == moves_in(Day(plan), crew.class)
      and spans.are_apart(crew.blocks)
      and every rain in every_rain(warning) {
        spans.give(
          crew.blocks,
          rain.start,
          change_from(crew.fair, moves_in(Day(plan, rain), crew.class)),
        )
      }
  }

  (fair_day, days) = (Day(plan), wet_days(plan, warning))
  fair_day.itineraries
    .filter(it => it.party.riders > 0 and not it.trips.is_empty())
    .map(it => crew_for(it.class, it.party, fair_day, days))
}

fn crew_for(class: Class, party: Party, fair_day: Day, days: [Day]) -> Crew {
  fair = moves_in(fair_day, class)
  blocks = spans.of(days.map(day => change_from(fair, moves_in(day, class))))
  Crew { class, party, fair, blocks }
}

fn moves_in(day: Day, class: Class) -> Moves {
  trips = day.itineraries[Int(class)].trips
  Reading {
    words: trips.map(trip => wording.move(class, trip, day)),
    times: trips.map(trip => trip.departs),
  }
}

// The wet moves from the first that differs, or none if they're the fair ones.
fn change_from(fair: Moves, wet: Moves) -> Reading<Change>? {
  claim (result is none) == (wet == fair)

  // A driver who leaves the fair moves where the block says makes exactly the wet ones.
  claim if result is some(block) {
    fair.words[..block.words.kept] + block.words.moves == wet.words
      and fair.times[..block.words.kept] + block.times == wet.times
  }

  // It begins at a move that differs.
  claim if result is some(block) and block.words.moves.first() is some(first) {
    fair.words.get(block.words.kept) != first
      or fair.times.get(block.words.kept) != block.times.first()
  }

  if wet == fair { return none }
  var kept = 0
  while kept < min(fair.words.size, wet.words.size)
      and fair.words[kept] == wet.words[kept]
      and fair.times[kept] == wet.times[kept] {
    kept += 1
  }

  Reading { words: Change { kept, moves: wet.words[kept..] }, times: wet.times[kept..] }
}

// Each way that any rain would send the class to a shelter, listed once.
pub fn Crew.rain_moves(self) -> List<Crossing> {
  var found = List<Crossing>()
  for block in @blocks {
    for move in block.words.moves {
      if move.is_for_rain and not found.has(move.crossing) { found.push(move.crossing) }
    }
  }

  found
}

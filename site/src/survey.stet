// What the page would say for every start of the rain, summed up in spans. Like the rules, this has
// no vars or views.
import ./rules/advice { Risk, every_rain }
import ./rules/classes { Class, Party }
import ./rules/day { Day }
import ./rules/plan { Gathering, Id, Plan }
import ./rules/rain { Rain, Warning }
import ./rules/spans { Reading, Span }
import ./rules/travel { Crossing }
import ./wording { Call, Move }

// A class, and each unbroken run of the starts that would strand it.
pub data Stranding { key class: Class, runs: List<Span<Class>> }

// `risks` has an entry for each start. The youngest class comes first.
pub fn strandings(risks: [Risk]) -> List<Stranding> {
  Class.all
    .map(class => Stranding { class, runs: spans.of(risks.map(risk => stranding_in(risk, class))) })
    .filter(it => not it.runs.is_empty())
}

fn stranding_in(risk: Risk, class: Class) -> Reading<Class>? {
  if risk.stranded.has(class) { Reading { words: class } } else { none }
}

// How the day plays out for each start.
fn wet_days(plan: Plan, warning: Warning) -> List<Day> {
  every_rain(warning).map(rain => Day(plan, rain))
}

// An outdoor gathering's calls. A row has the time of its call, unless there's none.
pub data Tent { gathering: Gathering, rows: List<Span<Call>> }

pub fn Tent.has_trouble(self) -> Bool { @rows.any(row => not row.words.trouble.is_empty()) }

pub fn tents(plan: Plan, warning: Warning) -> List<Tent> {
  days = wet_days(plan, warning)
  plan.gatherings
    .filter(it => it.is_outdoors())
    .sorted_by(it => (it.start, it.class.years))
    .map(gathering => Tent {
      gathering,
      rows: spans.of(days.map(day => call_in(day, gathering.id))),
    })
}

// What When to call says about a gathering, if the day's rain falls on it.
fn call_in(day: Day, id: Id) -> Reading<Call>? {
  stay = try day.stays.first_where(it => it.gathering.id == id and it.role != :planned)
  times: List<Int> = if stay.call_by() is some(time) { [time] } else { [] }
  Reading { words: wording.call(stay, day), times }
}

// The gatherings that are in trouble for any start, indoors or out.
pub fn troubled(plan: Plan, warning: Warning) -> List<Gathering> {
  days = wet_days(plan, warning)
  plan.gatherings.filter(it => days.any(day => not day.troubles(it.id).is_empty()))
}

// A class's moves in order, with the time at which each begins.
pub type Moves = Reading<List<Move>>

// The first `kept` of the fair moves stand, and these replace the rest.
pub data Change { kept: Int, moves: List<Move> }

// What's on the sheet for one class's drivers.
pub data Crew { key class: Class, party: Party, fair: Moves, blocks: List<Span<Change>> }

pub fn crews(plan: Plan, warning: Warning) -> List<Crew> {
  (fair_day, days) = (Day(plan), wet_days(plan, warning))
  fair_day.itineraries
    .filter(it => it.party.riders > 0 and not it.trips.is_empty())
    .map(it => crew_for(it.class, it.party, fair_day, days))
}

fn crew_for(class: Class, party: Party, fair_day: Day, days: [Day]) -> Crew {
  fair = moves_in(fair_day, class)
  blocks = spans.of(days.map(day => change_from(fair, moves_in(day, class))))
  Crew { class, party, fair, blocks }
}

fn moves_in(day: Day, class: Class) -> Moves {
  trips = day.itineraries[Int(class)].trips
  Reading {
    words: trips.map(trip => wording.move(class, trip, day)),
    times: trips.map(trip => trip.departs),
  }
}

// The wet moves from the first that differs, or none if they're the fair ones.
fn change_from(fair: Moves, wet: Moves) -> Reading<Change>? {
  if wet == fair { return none }
  var kept = 0
  while kept < min(fair.words.size, wet.words.size)
      and fair.words[kept] == wet.words[kept]
      and fair.times[kept] == wet.times[kept] {
    kept += 1
  }

  Reading { words: Change { kept, moves: wet.words[kept..] }, times: wet.times[kept..] }
}

// Each way that any rain would send the class to a shelter, listed once.
pub fn Crew.rain_moves(self) -> List<Crossing> {
  var found = List<Crossing>()
  for block in @blocks {
    for move in block.words.moves {
      if move.is_for_rain and not found.has(move.crossing) { found.push(move.crossing) }
    }
  }

  found
}

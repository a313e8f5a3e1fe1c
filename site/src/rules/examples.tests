// Small plans for the tests of the rules and of the page.
import ./campus { Hall, Venue }
import ./classes { Class, Party }
import ./clock { at }
import ./day { Day }
import ./plan { Gathering, Plan }
import ./sample

pub const hundred_walkers = Party { headcount: 100, pace: 50 }

// A gathering called "Party", from one o'clock to another. Its id comes from its class and its
// start.
pub fn on_the_hour(
  class: Class,
  from: Int,
  to: Int,
  venue: Venue?,
  shelter: Hall? = none,
) -> Gathering {
  id = class.years * 100 + from
  Gathering { id, class, title: "Party", start: at(from, 0), end: at(to, 0), venue, shelter }
}

// A gathering with a title of its own, whose hours are given to the minute.
pub fn to_the_minute(
  class: Class,
  title: Str,
  start: Int,
  end: Int,
  venue: Venue,
  shelter: Hall? = none,
) -> Gathering {
  Gathering { id: class.years * 10000 + start, class, title, start, end, venue, shelter }
}

// A plan whose classes all have the same numbers.
pub fn with_equal_numbers(gatherings: [Gathering], party: Party = hundred_walkers) -> Plan {
  var made = Plan(Class.all.map(_ => party))
  for one in gatherings {
    made.put(one) catch _ { panic("the example overlaps") }
  }

  made
}

// A plan whose classes have the sample's numbers.
pub fn with_sample_numbers(gatherings: [Gathering]) -> Plan {
  var made = with_equal_numbers(gatherings)
  saturday = sample.saturday()
  for class in Class.all { made.set_party(class, saturday.party(class)) }
  made
}

pub fn trips_of(day: Day, class: Class) -> List<Text> {
  day.itineraries[Int(class)].trips.map(
    trip => "{clock.span_text(trip.departs, trip.arrives)} {trip.crossing.to.name}"
  )
}

// The sample, with new shelters for the 40th's Lunch, the 60th's Tea and the 10th's Dinner.
pub fn mended_sample() -> Plan {
  var made = sample.saturday()
  made.choose(9, :shelter(:library))
  made.choose(16, :shelter(:boathouse))
  made.choose(5, :shelter(:playhouse))
  made
}

// From its shelter, the 60th can't quite reach its Talk in time.
pub fn tea_and_talk() -> Plan {
  with_sample_numbers([
    to_the_minute(:sixtieth, "Tea", at(15, 0), at(16, 0), :lakeside, :boathouse),
    to_the_minute(:sixtieth, "Talk", at(16, 30), at(17, 30), :playhouse),
  ])
}

// The 60th has half an hour between its Lunch and its Talk, whose shelter is the Gym.
pub fn lunch_and_talk(venue: Venue) -> Plan {
  with_sample_numbers([
    to_the_minute(:sixtieth, "Lunch", at(12, 0), at(13, 30), :boathouse),
    to_the_minute(:sixtieth, "Talk", at(14, 0), at(15, 0), venue, :gym),
  ])
}

// The 25th's Picnic has no shelter, and the Commons is only free for it if the rain comes late.
pub fn picnic_and_lunch() -> Plan {
  with_sample_numbers([
    to_the_minute(:twenty_fifth, "Picnic", at(15, 0), at(18, 0), :green),
    to_the_minute(:fifth, "Games", at(14, 0), at(18, 0), :gym),
    to_the_minute(:tenth, "Lunch", at(13, 0), at(15, 30), :orchard, :commons),
  ])
}

pub fn ticked(one: Gathering) -> Gathering { Gathering { ..one, can_share: true } }

// The plan that a first visit opens with. It works in fair weather, and rain at four o'clock finds
// out its shelters.
import ./campus { Hall, Venue }
import ./classes { Class, Party }
import ./clock { at }
import ./plan { Gathering, Plan }

table party_of(class: Class) -> Party {
  :fifth        => Party { headcount: 210, pace: 85 }
  :tenth        => Party { headcount: 170, pace: 75 }
  :twenty_fifth => Party { headcount: 250, pace: 70, riders: 4, carts: 1 }
  :fortieth     => Party { headcount: 115, pace: 60, riders: 8, carts: 2 }
  :fiftieth     => Party { headcount: 100, pace: 50, riders: 18, carts: 2 }
  :sixtieth     => Party { headcount: 45, pace: 30, riders: 22, carts: 3 }
}

const program: List<(Class, Text, Int, Int, Venue?, Hall?)> = [
  (:fifth, "Lawn games", at(10, 30), at(13, 0), :field, :gym),
  (:fifth, "Cider social", at(15, 0), at(17, 30), :green, :commons),
  (:fifth, "Dance", at(20, 30), at(23, 0), :commons, none),
  (:tenth, "Family picnic", at(11, 30), at(14, 0), :orchard, :chapel),
  (:tenth, "Dinner", at(18, 0), at(21, 0), :field, :gym),
  (:twenty_fifth, "Brunch", at(10, 0), at(12, 0), :commons, none),
  (:twenty_fifth, "Class panel", at(14, 30), at(16, 30), :gym, none),
  (:twenty_fifth, "Dinner", at(18, 30), at(21, 30), :green, :gym),
  (:fortieth, "Lunch", at(12, 0), at(13, 30), :garden, none),
  (:fortieth, "Jazz", at(15, 0), at(17, 0), :orchard, :library),
  (:fortieth, "Dinner", at(18, 30), at(21, 0), :library, none),
  (:fiftieth, "Memorial", at(10, 0), at(11, 30), :library, none),
  (:fiftieth, "Garden party", at(14, 30), at(17, 0), :garden, :playhouse),
  (:fiftieth, "Supper", at(18, 0), at(20, 0), none, none),
  (:sixtieth, "Luncheon", at(11, 30), at(13, 30), :boathouse, none),
  (:sixtieth, "Tea", at(15, 0), at(17, 0), :lakeside, :chapel),
  (:sixtieth, "Supper", at(18, 30), at(20, 30), :boathouse, none),
]

pub fn saturday() -> Plan {
  var made = Plan(Class.all.map(party_of))
  for (class, title, start, end, venue, shelter) in program {
    gathering = Gathering { id: made.unused_id(), class, title, start, end, venue, shelter }
    made.put(gathering) catch _ { panic("the sample has a class at two gatherings at once") }
  }

  made
}

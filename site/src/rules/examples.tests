// Small plans for the rules' tests.
import ./campus { Hall, Venue }
import ./classes { Class, Party }
import ./clock { at }
import ./plan { Gathering, Plan }

pub const hundred_walkers = Party { headcount: 100, pace: 50 }

// A gathering from one o'clock to another. Its id comes from its class and its start.
pub fn gathering(
  class: Class,
  from: Int,
  to: Int,
  venue: Venue?,
  shelter: Hall? = none,
) -> Gathering {
  id = class.years * 100 + from
  Gathering { id, class, title: "Party", start: at(from, 0), end: at(to, 0), venue, shelter }
}

pub fn plan_of(gatherings: [Gathering], party: Party = hundred_walkers) -> Plan {
  var made = Plan(Class.all.map(_ => party))
  for one in gatherings {
    made.put(one) catch _ { panic("the example overlaps") }
  }

  made
}

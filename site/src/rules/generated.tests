// Plans for the tests that draw their inputs. Each class has numbers of its own.
import random
import ./campus { Hall, Venue }
import ./classes { Class, Party }
import ./clock
import ./examples { on_the_hour, with_sample_numbers }
import ./plan { Gathering, Plan }

// A party for each class. One that has none keeps the sample's, whose moves take realistic times.
pub type Parties = [Party?; 6]

fn plan_with(parties: Parties, gatherings: [Gathering]) -> Plan {
  var plan = with_sample_numbers(gatherings)
  for i, drawn in parties {
    if drawn is some(party) { plan.set_party(Class.all[i], party) }
  }

  plan
}

type Hour = Int where 9 <= it <= 20
type Length = Int where 20 <= it <= 180

data Wish {
  class: Class,
  hour: Hour,
  minutes: Length,
  venue: Venue?,
  shelter: Hall?,
  can_share: Bool,
}

// Gatherings that are scattered over the day, and entered in any order.
pub type Scattered { parties: Parties, wishes: List<Wish> }

// Each plan has a picnic, so that there's always a tent for the rain to fall on.
pub fn Scattered.plan(self) -> Plan {
  var made = plan_with(@parties, [on_the_hour(:tenth, 15, 17, :green, :commons)])
  for wish in @wishes {
    wanted = on_the_hour(wish.class, wish.hour, wish.hour + 1, wish.venue, wish.shelter)
    end = wanted.start + wish.minutes
    made.put(Gathering { ..wanted, end, can_share: wish.can_share }) catch _ { continue }
  }

  made
}

// A page is too slow to open for each of 200 inputs, so its tests go through a few of these.
pub fn seeded_plan(seed: Int) -> Plan {
  var rng = random.new(seed), wishes = List<Wish>()
  for _ in 0..8 {
    wishes.push(Wish {
      class: Class.all[rng.below(Class.all.size)],
      hour: 12 + rng.below(6),
      minutes: 30 + 15 * rng.below(8),
      venue: campus.venues.get(rng.below(campus.venues.size + 1)),
      shelter: campus.halls.get(rng.below(campus.halls.size + 2)),
      can_share: rng.below(3) == 0,
    })
  }

  Scattered { parties: [none; 6], wishes }.plan()
}

type Quarters = Int where 0 <= it <= 5
type OddMinutes = Int where 0 <= it < 15

// A gathering that closely follows its class's last one, and may end a few minutes short of a
// quarter hour. With no venue, it's in the same place.
data Sequel {
  gap: Quarters,
  length: Quarters,
  short_by: OddMinutes,
  venue: Venue?,
  shelter: Hall?,
  can_share: Bool,
}

type Sequels = List<Sequel> where it.size <= 8

// Each class begins in a tent, and goes from one gathering to the next with little time to spare.
pub type Packed { parties: Parties, sequels: [Sequels; 6] }

const openers = [
  on_the_hour(:fifth, 9, 10, :field, :gym),
  on_the_hour(:tenth, 11, 12, :orchard, :chapel),
  on_the_hour(:twenty_fifth, 15, 16, :green, :gym),
  on_the_hour(:fortieth, 17, 18, :garden, :commons),
  on_the_hour(:fiftieth, 9, 10, :green, :playhouse),
  on_the_hour(:sixtieth, 9, 10, :lakeside, :boathouse),
]

pub fn Packed.plan(self) -> Plan {
  var made = plan_with(@parties, openers)
  for i, opener in openers {
    var last = opener
    for next in @sequels[i] {
      start = last.end + 15 * next.gap
      end = clock.Minute.of(start + 15 + 15 * next.length - next.short_by) else continue
      venue = if next.venue is none { last.venue } else { next.venue }
      last = Gathering { ..last, id: made.unused_id(), start, end, venue, shelter: next.shelter }
      last.can_share = next.can_share
      made.put(last) catch _ { panic("a sequel overlaps") }
    }
  }

  made
}

type OneOfFour = Int where 0 <= it < 4
data Visit { gap: Quarters, length: Quarters, venue: OneOfFour, likes_gym: Bool, box: OneOfFour }

// All the classes want the same two halls in the afternoon, and most are willing to share.
pub type Crowded { parties: Parties, visits: [[Visit; 2]; 6] }

pub fn Crowded.plan(self) -> Plan {
  venues: [Venue; 4] = [:gym, :commons, :green, :orchard]
  var made = plan_with(@parties, [])
  for i, class in Class.all {
    var free_at = clock.at(14, 0)
    for visit in @visits[i] {
      start = free_at + 15 * visit.gap
      free_at = start + 15 + 15 * visit.length
      made.put(Gathering {
        id: made.unused_id(),
        class,
        title: "Party",
        start,
        end: free_at,
        venue: venues[visit.venue],
        shelter: if visit.likes_gym { :gym } else { :commons },
        can_share: visit.box > 0,
      }) catch _ {
        panic("a visit overlaps")
      }
    }
  }

  made
}

// What the alumni officer has decided. A plan knows nothing about the weather.
import json { Json }
import ./campus { Hall, Venue }
import ./classes { Class, Party }
import ./clock { Minute }

pub type Id = Int

// A gathering with no venue has yet to be placed. One that's moved indoors remembers its shelter,
// in case it's moved back out. Those that `can_share` may be in one hall at the same time.
pub data Gathering {
  key id: Id,
  class: Class,
  title: Text,
  start: Minute,
  end: Minute,
  venue: Venue? = none,
  shelter: Hall? = none,
  can_share: Bool = false,
} where start < end

pub Gathering is Json

pub fn Gathering.is_outdoors(self) -> Bool { @venue is some(venue) and venue.kind == :lawn }

pub fn Gathering.name(self) -> Text { "{@class.label()} {@title}" }

// One of the two places that are chosen for a gathering.
pub type Choice = venue(Venue?) | shelter(Hall?)

pub fn Gathering.given(self, choice: Choice) -> Gathering {
  match choice {
    :venue(venue) => Gathering { ..self, venue }
    :shelter(shelter) => Gathering { ..self, shelter }
  }
}

// The class already has this other gathering at that time.
pub data Overlap { other: Gathering }

pub type Plan { parties: List<Party>, pub readonly gatherings: List<Gathering> }
  where parties.size == Class.all.size
  // No two gatherings have one id, and no class is expected at two at once.
  // allow(slow-guard): A day has a few dozen gatherings.
  claim every i, a in @gatherings {
    every j, b in @gatherings {
      i == j or (a.id != b.id and (a.class != b.class or a.end <= b.start or b.end <= a.start))
    }
  }

pub Plan is Json

// `parties` are in the order of `Class.all`.
pub fn Plan.new(parties: [Party]) -> Plan { Plan { parties, gatherings: [] } }

pub fn Plan.party(self, class: Class) -> Party { @parties[Int(class)] }

pub fn Plan.set_party(edit self, class: Class, party: Party) {
  claim every other: Class {
    @party(other) == if other == class { party } else { (old self).party(other) }
  }

  claim @gatherings == old @gatherings

  @parties[Int(class)] = party
}

pub fn Plan.find(self, id: Id) -> Gathering? { @gatherings.first_where(it => it.id == id) }

pub fn Plan.unused_id(self) -> Id { (@gatherings.map(it => it.id).max() else 0) + 1 }

// A class's gatherings, earliest first.
pub fn Plan.program(self, class: Class) -> List<Gathering> {
  claim every one in result { one.class == class and @gatherings.has(one) }
  claim every one in @gatherings {
    if one.class == class { result.has(one) }
  }

  claim every later, one in result {
    every earlier in 0..later { result[earlier].end <= one.start }
  }

  @gatherings.filter(it => it.class == class).sorted_by(it => it.start)
}

// The placed gathering that its class has next, after the one with this id.
pub fn Plan.next_after(self, id: Id) -> Gathering? {
  claim if result is some(next) { @follows(id, next) }
  claim every one in @gatherings {
    if @follows(id, one) { result == one }
  }

  ours = try @find(id)
  @program(ours.class).first_where(it => it.venue is not none and ours.end <= it.start)
}

// Of the placed gatherings that its class has after the one with this id, `next` is the first.
pub spec fn Plan.follows(self, id: Id, next: Gathering) -> Bool {
  @gatherings.has(next) and any ours in @gatherings {
    ours.id == id and is_placed_after(next, ours) and every other in @gatherings {
      if is_placed_after(other, ours) { next.start <= other.start }
    }
  }
}

spec fn is_placed_after(later: Gathering, earlier: Gathering) -> Bool {
  later.class == earlier.class and later.venue is not none and earlier.end <= later.start
}

// The two plans have the same numbers, and the same gatherings but for the one with this id.
spec fn Plan.differs_only_at(self, id: Id, other: Plan) -> Bool {
  @parties == other.parties
    and (every one in @gatherings { one.id == id or other.gatherings.has(one) })
    and every one in other.gatherings { one.id == id or @gatherings.has(one) }
}

// Adds a gathering, or replaces the one that has its id.
pub fn Plan.put(edit self, gathering: Gathering) {
  claim fails == any other in old @gatherings {
    other.id != gathering.id
      and other.class == gathering.class
      and max(other.start, gathering.start) < min(other.end, gathering.end)
  }

  claim if fails { identical(self, old self) } else { @gatherings.has(gathering) }
  claim @differs_only_at(gathering.id, old self)

  for other in @gatherings {
    if other.id == gathering.id or other.class != gathering.class { continue }
    if other.start < gathering.end and gathering.start < other.end { fail Overlap { other } }
  }

  if @gatherings.find_where(it => it.id == gathering.id) is some(position) {
    @gatherings[position] = gathering
  } else {
    @gatherings.push(gathering)
  }
}

pub fn Plan.remove(edit self, id: Id) {
  claim every one in @gatherings { one.id != id }
  claim @differs_only_at(id, old self)

  position = @gatherings.find_where(it => it.id == id) else return
  _ = @gatherings.remove(position)
}

// The plan as it would be after a choice.
pub fn Plan.given(self, id: Id, choice: Choice) -> Plan {
  var trial = self
  trial.choose(id, choice)
  trial
}

pub fn Plan.choose(edit self, id: Id, choice: Choice) {
  claim @parties == old @parties
  claim @gatherings.size == old @gatherings.size
  claim every i, before in old @gatherings {
    @gatherings[i] == if before.id == id { before.given(choice) } else { before }
  }

  // Planning for rain leaves the fair-weather plan alone.
  claim if choice is :shelter(_) {
    every i, before in old @gatherings {
      before == Gathering { ..@gatherings[i], shelter: before.shelter }
    }
  }

  position = @gatherings.find_where(it => it.id == id) else return
  @gatherings[position] = @gatherings[position].given(choice)
}

// A slow model of README.md's rules for moves, places and calls. Where the real rules subtract, it
// tries every minute. It shares only the travel times with them, so keep it that way.
import ./campus { Hall, Place, Venue }
import ./classes { Class, Party }
import ./clock { at }
import ./day { Day }
import ./examples { to_the_minute, with_sample_numbers }
import ./generated { Crowded, Packed, Scattered }
import ./itinerary { Trip }
import ./plan { Gathering, Id, Plan }
import ./rain { Rain, Warning }
import ./sample
import ./stay { Role }
import ./travel { Crossing }

data Walk { class: Class, from: Place, to: Place, departs: Int, arrives: Int }
data Booking { id: Id, walk: Walk, due: Int, until: Int, role: Role }

fn Booking.holds(self, minute: Int) -> Bool {
  (@walk.arrives <= minute or @due <= minute) and minute < @until
}

fn last_minute(works: fn(Int) -> Bool) -> Int? {
  for minute in reverse 0..24 * 60 {
    if works(minute) { return minute }
  }

  none
}

// One class, part of the way through its day. It has been at `place` since `since`.
type Follower {
  class: Class,
  party: Party,
  place: Place,
  since: Int = 0,
  busy_until: Int = 0,
  walks: List<Walk> = [],
  bookings: List<Booking> = [],
}

fn Follower.minutes(self, from: Place, to: Place) -> Int { Crossing(@party, from, to).minutes() }

fn Follower.ready(self) -> Int { max(@since, @busy_until) }

fn Follower.walk(edit self, to: Place, departs: Int) -> Walk {
  walk = Walk { class: @class, from: @place, to, departs, arrives: departs + @minutes(@place, to) }
  if to != @place {
    @walks.push(walk)
    (@place, @since) = (to, walk.arrives)
  }

  walk
}

fn Follower.could_rest(self, next: Place, due: Int) -> Bool {
  @ready() + @minutes(@place, @class.home) + 15 + @minutes(@class.home, next) <= due
}

// When it sets off for a venue in fair weather.
fn Follower.sets_off(self, venue: Place, start: Int) -> Int {
  if @place != @class.home { return @ready() }
  (ready, way) = (@ready(), @minutes(@place, venue))
  last_minute(it => it >= ready and it + way <= start) else ready
}

fn Follower.attend(edit self, gathering: Gathering, rain: Rain?) {
  venue = gathering.venue else return
  is_wet = rain is some(wet) and venue.kind == :lawn and wet.start < gathering.end
  if is_wet and rain is some(wet) and gathering.shelter is some(hall) {
    @shelter(gathering, venue, hall, wet)
  } else {
    if @could_rest(venue, gathering.start) { _ = @walk(@class.home, @ready()) }
    walk = @walk(venue, @sets_off(venue, gathering.start))
    @book(gathering, walk, gathering.start, if is_wet { :exposed } else { :planned })
  }

  @busy_until = gathering.end
}

fn Follower.book(edit self, gathering: Gathering, walk: Walk, due: Int, role: Role) {
  @bookings.push(Booking { id: gathering.id, walk, due, until: gathering.end, role })
}

fn Follower.shelter(edit self, gathering: Gathering, tent: Place, hall: Place, rain: Rain) {
  (seen, due) = (rain.start - rain.warning, max(rain.start, gathering.start))
  would_go_home = @could_rest(tent, gathering.start)
  if would_go_home and seen <= @ready() and not @could_rest(hall, due) {
    walk = @walk(hall, @ready())
    @book(gathering, walk, due, :shelter(if walk.arrives <= due { walk.departs } else { none }))
    return
  }

  is_unwarned = would_go_home and @ready() < seen
  could_skip = @ready() + @minutes(@place, hall) <= due
  missed: Int? = if is_unwarned and could_skip { @ready() } else { none }

  if would_go_home { _ = @walk(@class.home, @ready()) }
  sets_off = @sets_off(tent, gathering.start)
  in_tent = sets_off + @minutes(@place, tent)
  (straight, from_tent) = (@minutes(@place, hall), @minutes(tent, hall))
  can_leave = if @place == tent { @since } else { @ready() }

  beats_rain = last_minute(it => it >= in_tent and it + from_tent <= rain.start)
  var call = beats_rain
  if call is none {
    call = last_minute(it => can_leave <= it <= sets_off and it + straight <= due)
  }

  if beats_rain is none and seen <= sets_off {
    var leaves = max(seen, call else @ready())
    while @place == @class.home and leaves + straight < gathering.start { leaves += 1 }
    for edit earlier in @bookings {
      if earlier.walk.to == tent and earlier.until > leaves { earlier.until = leaves }
    }

    walk = @walk(hall, leaves)
    @book(gathering, walk, due, :shelter(if call is none { missed } else { call }))
    return
  }

  second_chance = last_minute(
    it => it >= in_tent
      and it >= seen
      and it + from_tent <= due
      and (it <= rain.start or it == in_tent)
  )
  is_seen_in_time = call is some(first) and seen <= first
  if not is_seen_in_time and second_chance is not none { call = second_chance }

  leaves = max(in_tent, max(seen, call else seen))
  to_tent = @walk(tent, sets_off)
  @bookings.push(Booking {
    id: gathering.id,
    walk: to_tent,
    due: gathering.start,
    until: leaves,
    role: :planned,
  })

  to_hall = @walk(hall, leaves)
  @book(gathering, to_hall, due, :shelter(if call is none { missed } else { call }))
}

fn follow(plan: Plan, class: Class, rain: Rain?) -> Follower {
  var follower = Follower { class, party: plan.party(class), place: class.home }
  for gathering in plan.gatherings.sorted_by(it => it.end) {
    if gathering.class == class { follower.attend(gathering, rain) }
  }

  _ = follower.walk(class.home, follower.ready())
  follower
}

fn Booking.is_willing(self, plan: Plan) -> Bool {
  campus.halls.any(hall => hall == @walk.to) and plan.find(@id)?.can_share == true
}

// The classes that share its hall at each minute. Its own is never one of them.
fn company(ours: Booking, bookings: [Booking], plan: Plan) -> List<List<Class>> {
  if not ours.is_willing(plan) { return [] }
  willing = bookings.filter(it => it.walk.to == ours.walk.to and it.is_willing(plan))
  others = Class.all.filter(class => class != ours.walk.class)
  List
    .filled_by(ours.until, minute => minute)
    .filter(minute => ours.holds(minute))
    .map(
      minute => others.filter(
        class => willing.any(it => it.walk.class == class and it.holds(minute))
      )
    )
}

fn seats_short(ours: Booking, bookings: [Booking], plan: Plan) -> Int {
  guests = company(ours, bookings, plan).map(all => all.sum(it => Int(plan.party(it).headcount)))
  max(0, plan.party(ours.walk.class).headcount + (guests.max() else 0) - ours.walk.to.seats)
}

fn is_workable(ours: Booking, bookings: [Booking], plan: Plan) -> Bool {
  for theirs in bookings {
    if theirs.id == ours.id or theirs.walk.to != ours.walk.to { continue }
    if ours.is_willing(plan) and theirs.is_willing(plan) { continue }
    for minute in 0..ours.until {
      if ours.holds(minute) and theirs.holds(minute) { return false }
    }
  }

  party = plan.party(ours.walk.class)
  has_stairs = ours.walk.from == :chapel or ours.walk.to == :chapel
  ours.role != :exposed
    and seats_short(ours, bookings, plan) == 0
    and ours.walk.arrives <= ours.due
    and not (has_stairs and party.riders > 0)
}

fn walk_of(class: Class, trip: Trip) -> Walk {
  (from, to) = (trip.crossing.from, trip.crossing.to)
  Walk { class, from, to, departs: trip.departs, arrives: trip.arrives }
}

fn expect_as_modeled(plan: Plan, rain: Rain?) {
  day = Day(plan, rain)
  followers = Class.all.map(class => follow(plan, class, rain))
  for i, follower in followers {
    expect day.itineraries[i].trips.map(trip => walk_of(follower.class, trip)) == follower.walks
  }

  bookings = followers.flat_map(it => it.bookings)
  expect day.stays.size == bookings.size
  var stranded = List<Class>()
  for i, stay in day.stays {
    (id, class, booking) = (stay.gathering.id, stay.gathering.class, bookings[i])
    walk = walk_of(class, stay.trip)
    expect Booking { id, walk, due: stay.due, until: stay.until, role: stay.role } == booking

    short = stay.troubles(day.stays).sum(it => if it is :too_small(seats) { seats } else { 0 })
    expect short == seats_short(booking, bookings, plan)

    met = company(booking, bookings, plan)
    expect stay.shared_with(day.stays) == Class.all.filter(other => met.any(it => it.has(other)))

    works = is_workable(booking, bookings, plan)
    expect day.is_troubled(stay) != works
    if not works and booking.role != :planned and not stranded.has(class) { stranded.push(class) }
  }

  expect day.stranded() == stranded
}

test "the sample plays out as the model says" {
  plan = sample.saturday()
  expect_as_modeled(plan, none)
  warning = each(10, 30, 90)
  for start in clock.opening..=clock.closing by 5 {
    expect_as_modeled(plan, Rain { start, warning })
  }
}

test "a scattered day plays out as the model says" (scattered: Scattered, rain: Rain?) {
  expect_as_modeled(scattered.plan(), rain)
}

test "a crowded day plays out as the model says" (crowded: Crowded, warning: Warning) {
  plan = crowded.plan()
  expect_as_modeled(plan, none)
  for start in at(14, 0)..=at(17, 0) by 45 { expect_as_modeled(plan, Rain { start, warning }) }
}

type Offset = Int where -45 <= it <= 45

// The close calls come when the rain and a gathering begin at about the same time.
test "a packed day plays out as the model says" (packed: Packed, offset: Offset, warning: Warning) {
  plan = packed.plan()
  for gathering in plan.gatherings {
    start = clock.Minute.of(gathering.start + offset) else continue
    expect_as_modeled(plan, Rain { start, warning })
  }
}

// Drawn plans seldom hit a tie, so this tries the rain at every minute. It's 23 from the Green to
// the Playhouse, which is just as long as the shorter talk and one of the warnings.
test "two gatherings play out as the model says, whichever minute the rain starts" {
  talk_ends = at(15, 0) - each(0, 5, 20, 45, 60, 75)
  venue = each<Venue>(:green, :field, :gym, :playhouse)
  talk = to_the_minute(:fiftieth, "Talk", talk_ends - each(23, 60), talk_ends, venue, :gym)
  (tent, hall) = each<(Venue, Hall)>((:green, :playhouse), (:garden, :gym))
  plan =
    with_sample_numbers([talk, to_the_minute(:fiftieth, "Party", at(15, 0), at(17, 0), tent, hall)])
  warning = each(10, 23, 30, 90)
  for start in at(13, 30)..at(15, 45) { expect_as_modeled(plan, Rain { start, warning }) }
}

// Drawn plans seldom send a class home with too little time for its shelter.
test "a class with just time to go home plays out as the model says, wherever it comes from" {
  (venue, hall) = (each(campus.venues), each(campus.halls))
  party = sample.saturday().party(:sixtieth)
  way = Crossing(party, venue, :lodge).minutes() + Crossing(party, :lodge, :lakeside).minutes()
  talk = to_the_minute(:sixtieth, "Talk", at(12, 0), at(15, 0) - way - 15, venue)
  plan = with_sample_numbers([
    talk,
    to_the_minute(:sixtieth, "Tea", at(15, 0), at(17, 0), :lakeside, hall),
  ])
  for start in at(14, 0)..at(15, 30) { expect_as_modeled(plan, Rain { start, warning: 15 }) }
}

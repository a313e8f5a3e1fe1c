import ./campus { Hall, Place, Venue }
import ./classes { Class, Party }
import ./clock { at }
import ./day { Day }
import ./examples { on_the_hour, to_the_minute, trips_of, with_equal_numbers, with_sample_numbers }
import ./generated { Crowded, Packed, Scattered }
import ./plan { Plan }
import ./rain { Warning }
import ./travel { Crossing }

// For these walkers, the dorms are 13 minutes from the Green, and 24 from the Commons by way of the
// library's steps. It's 19 from the Green to the Commons.
const picnic = on_the_hour(:tenth, 15, 17, :green, :commons)

fn rain_at(hour: Int, minute: Int, warning: Int = 30) -> Rain {
  Rain { start: at(hour, minute), warning }
}

test "a tent is cleared at the last moment that beats the rain" {
  day = Day(with_equal_numbers([picnic]), rain_at(16, 0))
  expect day.stays.map(it => (it.place(), it.from(), it.until))
    == [(Place.green, at(15, 0), at(15, 41)), (Place.commons, at(16, 0), at(17, 0))]
  expect day.stays[1].role == :shelter(at(15, 41))
  expect day.stranded().is_empty()
}

test "a move may take all of the warning, but no more" {
  expect Day(with_equal_numbers([picnic]), rain_at(16, 0, warning: 19)).stranded().is_empty()
  day = Day(with_equal_numbers([picnic]), rain_at(16, 0, warning: 18))
  expect day.troubles(picnic.id) == [:late(1)] and day.stranded() == [:tenth]
}

test "earlier rain sends a class straight to its shelter" {
  day = Day(with_equal_numbers([picnic]), rain_at(12, 0))
  expect day.stays.map(it => (it.trip.crossing.from, it.place())) == [(Place.dorms, Place.commons)]
  expect day.stays[0].role == :shelter(at(14, 36))
}

test "a nearer shelter still has to be called before the class sets off for the tent" {
  day = Day(with_equal_numbers([picnic.given(:shelter(:gym))]), rain_at(12, 0))
  expect day.stays[0].role == :shelter(at(14, 47))
}

test "a class that has already set off reaches the tent before it can be turned round" {
  day = Day(with_equal_numbers([picnic]), rain_at(15, 0, warning: 10))
  expect day.troubles(picnic.id) == [:late(19)]
}

test "no call helps a class that's busy until it's too late" {
  talk = Gathering { ..on_the_hour(:tenth, 14, 15, :gym), end: at(14, 50) }
  day = Day(with_equal_numbers([talk, picnic]), rain_at(12, 0))
  expect day.stays[1].role == :shelter(none) and day.stranded() == [:tenth]
}

test "a tent with no shelter strands its class, unless it's over when the rain starts" {
  plan = with_equal_numbers([picnic.given(:shelter(none))])
  expect Day(plan, rain_at(16, 59)).troubles(picnic.id) == [:no_shelter]
  expect Day(plan, rain_at(17, 0)) == Day(plan)
}

test "a shelter isn't free if another class has it before the gathering ends" {
  dinner = on_the_hour(:fifth, 16, 18, :commons)
  expect Day(with_equal_numbers([picnic, dinner]), rain_at(15, 30)).stranded() == [:tenth]
}

fn calls_of(day: Day) -> List<Text> {
  day.calls().map(it => it.call_by().map(clock.short_text) else "none")
}

// The 50th takes 13 minutes from the Gym to the Green, and 23 from there to the Playhouse.
const lawn_party = to_the_minute(:fiftieth, "Party", at(15, 0), at(17, 0), :green, :playhouse)

fn lecture_until(end: Int) -> Plan {
  with_sample_numbers([to_the_minute(:fiftieth, "Lecture", at(13, 0), end, :gym), lawn_party])
}

test "a class that's early at its tent isn't due in its shelter until the gathering begins" {
  day = Day(lecture_until(at(14, 15)), rain_at(14, 50))
  expect day.troubles(lawn_party.id) == [] and day.stranded().is_empty()
  expect calls_of(day) == ["2:37"]
  expect trips_of(day, :fiftieth)[1..3] == ["2:15–2:28 PM green", "2:37–3:00 PM playhouse"]
}

test "a class that's early at its tent doesn't wait there in the rain" {
  day = Day(lecture_until(at(14, 0)), rain_at(14, 35))
  expect calls_of(day) == ["2:35"] and day.stranded().is_empty()
  expect trips_of(day, :fiftieth)[2] == "2:35–2:58 PM playhouse"

  caught = Day(lecture_until(at(14, 0)), rain_at(14, 10, warning: 5))
  expect calls_of(caught) == ["2:13"] and caught.stranded().is_empty()
  expect trips_of(caught, :fiftieth)[1..3] == ["2:00–2:13 PM green", "2:13–2:36 PM playhouse"]
}

test "a class that's early at its tent beats the rain if the radar lets it" {
  plan = lecture_until(at(14, 0))
  expect calls_of(Day(plan, rain_at(14, 50, warning: 23))) == ["2:27"]
  day = Day(plan, rain_at(14, 50, warning: each(22, 13)))
  expect calls_of(day) == ["2:37"] and day.stranded().is_empty()
  late = Day(plan, rain_at(14, 50, warning: 12))
  expect calls_of(late) == ["2:27"] and late.troubles(lawn_party.id) == [:late(1)]
}

test "lateness counts from when a class is due" {
  day = Day(lecture_until(at(14, 30)), rain_at(14, 55, warning: 20))
  expect day.troubles(lawn_party.id) == [:late(6)] and day.stranded() == [:fiftieth]
  expect calls_of(day) == ["2:30"]
  expect trips_of(day, :fiftieth)[1..3] == ["2:30–2:43 PM green", "2:43–3:06 PM playhouse"]
}

// The 60th takes 36 minutes between its home and the Library, and 30 from the Commons.
fn tea_at(start: Int) -> Gathering {
  to_the_minute(:sixtieth, "Tea", start, at(17, 0), :lakeside, :library)
}

fn luncheon_and_tea() -> Plan {
  with_sample_numbers([
    to_the_minute(:sixtieth, "Luncheon", at(12, 0), at(14, 15), :commons),
    tea_at(at(15, 0)),
  ])
}

fn talk_and_tea_at(start: Int) -> Plan {
  with_sample_numbers([
    to_the_minute(:sixtieth, "Talk", at(13, 0), at(14, 0), :library),
    tea_at(start),
  ])
}

test "a class doesn't go home only to turn straight round for its shelter" {
  day = Day(luncheon_and_tea(), each(rain_at(9, 0), rain_at(14, 45)))
  expect day.stranded() == [] and calls_of(day) == ["2:15"]
  expect trips_of(day, :sixtieth)[1] == "2:15–2:45 PM library"
}

test "a class goes home if the radar hasn't shown the rain by then" {
  plan = luncheon_and_tea()
  for day in [Day(plan), Day(plan, rain_at(14, 46))] {
    expect trips_of(day, :sixtieth)[1] == "2:15–2:28 PM lodge"
  }
}

test "a class that went home unwarned, and gets there too late, missed its call as it set off" {
  day = Day(luncheon_and_tea(), rain_at(14, 46))
  expect calls_of(day) == ["2:15"] and day.troubles(tea_at(at(15, 0)).id) == [:late(4)]

  // With less warning, it has left home for its tent too.
  by_tent = Day(luncheon_and_tea(), rain_at(15, 0, warning: 10))
  expect calls_of(by_tent) == ["2:15"] and by_tent.stranded() == [:sixtieth]
  expect by_tent.calls()[0].trip.crossing.from == :lakeside

  warned = Day(luncheon_and_tea(), rain_at(15, 0, warning: 45))
  expect calls_of(warned) == ["2:15"] and warned.stranded() == []
  expect trips_of(warned, :sixtieth)[1] == "2:15–2:45 PM library"
}

test "a class that went home from its shelter missed the call to stay there" {
  day = Day(talk_and_tea_at(at(15, 10)), rain_at(15, 0))
  expect calls_of(day) == ["2:00"] and day.troubles(tea_at(at(15, 10)).id) == [:late(2)]
}

test "a class that skips home holds its shelter from when it arrives" {
  var plan = luncheon_and_tea()
  reading = to_the_minute(:fortieth, "Reading", at(14, 0), at(15, 0), :library)
  plan.put(reading)
  day = Day(plan, rain_at(9, 0))
  expect day.calls()[0].troubles(day.stays) == [:taken(reading, at(14, 45), at(15, 0))]
}

test "a class that's in its shelter already stays there" {
  day = Day(talk_and_tea_at(at(15, 15)), rain_at(9, 0))
  expect calls_of(day) == ["2:00"] and day.stranded().is_empty()
  expect trips_of(day, :sixtieth) == ["12:24–1:00 PM library", "5:00–5:36 PM lodge"]

  unwarned = Day(talk_and_tea_at(at(15, 15)), rain_at(14, 45))
  expect calls_of(unwarned) == ["2:39"] and trips_of(unwarned, :sixtieth)[1] == "2:00–2:36 PM lodge"
}

test "a class still goes home in the rain for 15 minutes or more" {
  day = Day(talk_and_tea_at(at(15, 30)), rain_at(9, 0))
  expect calls_of(day) == ["2:54"] and trips_of(day, :sixtieth)[1] == "2:00–2:36 PM lodge"
  expect calls_of(Day(talk_and_tea_at(at(15, 27)), rain_at(9, 0))) == ["2:51"]
  expect calls_of(Day(talk_and_tea_at(at(15, 26)), rain_at(9, 0))) == ["2:00"]
}

test "a class that skips home doesn't go to its tent, even if it has time to" {
  day = Day(talk_and_tea_at(at(15, 15)), rain_at(15, 25, warning: 90))
  expect calls_of(day) == ["2:00"] and trips_of(day, :sixtieth).size == 2
}

test "there's no call if skipping home is still too late" {
  // At this pace, the Playhouse is 15 minutes from home and 54 from the Gym. The tent is 18 from
  // home.
  play = on_the_hour(:fortieth, 13, 14, :playhouse)
  tea = to_the_minute(:fortieth, "Tea", at(14, 50), at(17, 0), :garden, :gym)
  day = Day(with_equal_numbers([play, tea], Party { headcount: 100, pace: 20 }), rain_at(9, 0))
  expect calls_of(day) == ["none"] and day.troubles(tea.id) == [:late(4)]
}

// The 25th takes 7 minutes from the Green to the Gym.
const reception = to_the_minute(:twenty_fifth, "Reception", at(17, 0), at(18, 0), :green, :gym)
const banquet = to_the_minute(:twenty_fifth, "Dinner", at(18, 0), at(21, 0), :green, :gym)

test "a call cuts short an earlier gathering in the same tent" {
  plan = with_sample_numbers([reception.given(:shelter(each<Hall>(:gym, :commons))), banquet])
  day = Day(plan, rain_at(18, 0))
  expect day.stranded() == [] and calls_of(day) == ["5:53"]
  expect trips_of(day, :twenty_fifth)[1] == "5:53–6:00 PM gym"
  expect day.stays.map(it => (it.place(), it.from(), it.until))
    == [(Place.green, at(17, 0), at(17, 53)), (Place.gym, at(18, 0), at(21, 0))]
  expect calls_of(Day(plan, rain_at(18, 5))) == ["5:58"]
  expect calls_of(Day(plan, rain_at(18, 10))) == ["6:03"]
}

test "a class whose gathering is cut short still needs a free hall" {
  games = to_the_minute(:fifth, "Games", at(16, 0), at(18, 15), :gym)
  day = Day(with_sample_numbers([reception, banquet, games]), rain_at(18, 0))
  expect calls_of(day) == ["5:53"] and day.stranded() == [:twenty_fifth]
  expect day.troubles(banquet.id) == [:taken(games, at(18, 0), at(18, 15))]
}

test "a gathering isn't cut short until the radar shows the rain" {
  songs = on_the_hour(:sixtieth, 16, 18, :lakeside, :boathouse)
  plan = with_sample_numbers([on_the_hour(:sixtieth, 15, 16, :lakeside, :boathouse), songs])
  day = Day(plan, rain_at(16, 0))
  expect calls_of(day) == ["3:42"] and day.stranded().is_empty()

  late = Day(plan, rain_at(16, 0, warning: 10))
  expect calls_of(late) == ["3:42"] and trips_of(late, :sixtieth)[1] == "3:50–4:08 PM boathouse"
  expect late.troubles(songs.id) == [:late(8)] and late.stranded() == [:sixtieth]
}

test "a call can come as early as the class reached the tent, whichever gathering that was for" {
  toast = to_the_minute(:twenty_fifth, "Toast", at(17, 57), at(18, 0), :green, :gym)
  just_in_time = Gathering { ..reception, start: at(17, 53), end: toast.start }
  day = Day(with_sample_numbers([just_in_time, toast, banquet]), rain_at(18, 0))
  expect calls_of(day) == ["5:53"] and day.stranded().is_empty()
  expect day.stays.map(it => it.until) == [at(17, 53), at(17, 53), at(21, 0)]

  too_late = Gathering { ..just_in_time, start: at(17, 54) }
  late = Day(with_sample_numbers([too_late, toast, banquet]), rain_at(18, 0))
  expect calls_of(late) == ["none"] and late.troubles(banquet.id) == [:late(7)]
}

test "a gathering with no shelter of its own is still rained on if it's cut short" {
  day = Day(with_sample_numbers([reception.given(:shelter(none)), banquet]), rain_at(17, 30))
  expect day.troubles(reception.id) == [:no_shelter] and day.troubles(banquet.id) == []
}

test "a gathering anywhere else isn't cut short" {
  elsewhere = reception.given(:venue(each<Venue>(:field, :commons)))
  day = Day(with_sample_numbers([elsewhere, banquet]), rain_at(18, 0))
  expect calls_of(day) == ["none"] and day.stranded() == [:twenty_fifth]
  expect day.stays[0].until == at(18, 0) and day.stays[1].trip.departs == at(18, 0)
}

// The 10th takes 9 minutes from home to the Playing Field, and 8 to the Gym.
test "a class waits at home, so that it needs its shelter no sooner than its gathering begins" {
  panel = to_the_minute(:twenty_fifth, "Panel", at(16, 0), at(18, each(0, 15)), :gym)
  dinner = to_the_minute(:tenth, "Dinner", at(18, 0), at(21, 0), :field, :gym)
  day = Day(with_sample_numbers([panel, dinner]), rain_at(16, 0))
  expect calls_of(day) == ["5:51"] and trips_of(day, :tenth)[0] == "5:52–6:00 PM gym"
  if panel.end == dinner.start {
    expect day.stranded() == []
  } else {
    expect day.stranded() == [:tenth]
    expect day.troubles(dinner.id) == [:taken(panel, at(18, 0), at(18, 15))]
  }
}

fn expect_fair_until_seen(fair: Day, wet: Day, rain: Rain) {
  for i in 0..Class.all.size {
    expect fair.itineraries[i].trips.filter(it => it.departs < rain.seen_at())
      == wet.itineraries[i].trips.filter(it => it.departs < rain.seen_at())
  }
}

test "until the radar shows rain, the day is the fair one" (scattered: Scattered, rain: Rain) {
  plan = scattered.plan()
  expect_fair_until_seen(Day(plan), Day(plan, rain), rain)
}

// Everyone in the hall has a seat. The class is alone, unless it and each of the others are there
// for gatherings that are ticked.
fn expect_room_for(ours: Gathering, day: Day, hall: Place, time: Int) {
  present = day.itineraries.filter(it => it.whereabouts(time) == :at(hall))
  expect present.sum(it => Int(it.party.headcount)) <= hall.seats
  for other in present.filter(it => it.class != ours.class) {
    theirs = day.stays.filter(
      it => it.gathering.class == other.class and it.place() == hall and it.holds(time)
    )
    expect ours.can_share and theirs.map(it => it.gathering.can_share) == [true]
  }
}

test "a class with no troubles is dry, seated, and alone unless it shares" (
  scattered: Scattered,
  crowded: Crowded,
  rain: Rain,
) {
  for plan in [scattered.plan(), crowded.plan()] {
    day = Day(plan, rain)
    for one in plan.gatherings.filter(
      it => it.venue is not none and day.troubles(it.id).is_empty()
    ) {
      for time in max(one.start, rain.start)..one.end {
        :at(place) = day.itineraries[Int(one.class)].whereabouts(time) else panic("it's on a path")
        expect place.kind == :hall and place.seats >= plan.party(one.class).headcount
        expect_room_for(one, day, place, time)
      }
    }
  }
}

test "until the radar shows rain, a packed day is the fair one" (packed: Packed, warning: Warning) {
  plan = packed.plan()
  fair = Day(plan)
  for start in clock.opening..=clock.closing by 5 {
    rain = Rain { start, warning }
    expect_fair_until_seen(fair, Day(plan, rain), rain)
  }
}

test "on a packed day, a sheltered class kept its call, and has the hall from when it's due" (
  packed: Packed,
  warning: Warning,
) {
  plan = packed.plan()
  for start in clock.opening..=clock.closing by 5 {
    day = Day(plan, Rain { start, warning })
    for stay in day.calls().filter(it => not day.strands(it)) {
      (ours, hall) = (day.itineraries[Int(stay.gathering.class)], stay.place())
      call = stay.call_by() else panic("it's sheltered without a call")
      may_have_waited =
        stay.trip.crossing.from == ours.class.home and stay.trip.arrives == stay.gathering.start
      expect start - warning <= call <= stay.trip.departs
      expect call == stay.trip.departs or may_have_waited
      expect ours.trips.has(stay.trip) or ours.whereabouts(stay.trip.departs) == :at(hall)
      expect hall.kind == :hall and hall.seats >= plan.party(stay.gathering.class).headcount
      for time in max(start, stay.gathering.start)..stay.gathering.end {
        expect ours.whereabouts(time) == :at(hall)
        expect_room_for(stay.gathering, day, hall, time)
      }
    }
  }
}

test "on a packed day, each gathering that ends early is named by one call, and no other is" (
  packed: Packed,
  warning: Warning,
) {
  plan = packed.plan()
  for start in clock.opening..=clock.closing by 5 {
    day = Day(plan, Rain { start, warning })
    last_stays = Map.of(day.stays, it => (it.gathering.id, it)).values()
    expect day.calls().flat_map(it => day.cut_short_by(it)).map(it => it.id).sorted()
      == last_stays.filter(it => it.until < it.gathering.end).map(it => it.gathering.id).sorted()
  }
}

type Length = Int where 20 <= it <= 180

// Follows a class that hears the call at this minute, with nothing else on its program.
fn call_works(call: Int, party: Party, shelter: Hall, rain_start: Int) -> Bool {
  if call <= picnic.start - Crossing(party, :dorms, :green).minutes() {
    return call + Crossing(party, :dorms, shelter).minutes() <= max(picnic.start, rain_start)
  }

  max(call, picnic.start) + Crossing(party, :green, shelter).minutes() <= rain_start
}

test "the call is the last minute of the day that works" (
  party: Party,
  shelter: Hall,
  after_two: Length,
) {
  rain = Rain { start: at(14, 0) + after_two - 1, warning: 30 }
  day = Day(with_equal_numbers([picnic.given(:shelter(shelter))], party), rain)
  var latest: Int? = none
  for call in 0..24 * 60 {
    if call_works(call, party, shelter, rain.start) { latest = call }
  }

  expect day.stays.last()?.role == :shelter(latest)
}

// The alumni themselves: at home, in their seats, or on the paths.
import ../rules/campus { Place }
import ../rules/classes { Class }
import ../rules/itinerary { Itinerary, Trip }
import ../state/planner
import ../state/weather
import ./layout
import ./motion

pub const people_a_dot = 5
const seat_rows = 4
const seat_spacing = 9

pub view Residents(place: Place, present: List<Itinerary>) {
  middle = layout.footprint(place).width / 2

  for i, one in present key one.class {
    <text
      class="resident"
      data-class={one.class}
      x={middle + (2 * i + 1 - present.size) * 24}
      y="48"
    >
      {one.class.label()}
    </text>
  }
}

pub view Seats(place: Place, present: List<Itinerary>) {
  width = layout.footprint(place).width
  people = present.sum(it => Int(it.party.headcount))
  sitters = present.flat_map(it => List.filled(it.party.headcount.ceil_div(people_a_dot), it.class))
  seats = place.seats / people_a_dot
  standing_room = (width - 16) / seat_spacing * seat_rows

  <text class="count" class.over={people > place.seats} x={width - 10} y="22">
    "{people}/{place.seats}"
  </text>
  for i in 0..max(seats, min(sitters.size, standing_room)) {
    <circle
      class="seat"
      class.over={i >= seats and people > place.seats}
      data-class={sitters.get(i)}
      cx={14 + i / seat_rows * seat_spacing}
      cy={37 + i % seat_rows * seat_spacing}
      r="3.3"
      style.transition-delay="{i * 5}ms"
    />
  }
}

pub view Processions() {
  for one in planner.day.itineraries key one.class {
    if one.whereabouts(weather.time) is :traveling(trip) {
      <Procession class={one.class} trip={trip}/>
    }
  }
}

view Procession(class: Class, trip: Trip) {
  live points = trip.crossing.route().points

  // Carts stop below the chapel's steps.
  live drive = @points.filter(point => point != Place.chapel.door)
  live is_stranded = planner.day.stay_after(class, trip) is some(stay) and planner.day.strands(stay)

  crossing = trip.crossing
  elapsed = weather.exact_time - F64(trip.departs)
  walkers = crossing.party.walkers().ceil_div(people_a_dot)

  <g class="procession" class.stranded={@is_stranded} data-class={class}>
    for i in 0..walkers {
      progress = motion.walker_progress(crossing, elapsed, F64(i + 1) / F64(walkers))
      // The offsets loosen the line, so that it looks like a crowd.
      <circle
        class="walker"
        cx={i * 5 % 7 - 3}
        cy={i % 3 * 4 - 4}
        r="3.3"
        transform={move_to(@points, progress)}
      />
    }
    if crossing.party.riders > 0 {
      <g class="cart" transform={move_to(@drive, motion.cart_progress(crossing, elapsed))}>
        <path d="M-10 -9 H8 M-8 -9 V0 M5 -9 L8 0 M-10 0 H11 V4 H-10Z"/>
        <circle cx="-5" cy="6" r="2.5"/>
        <circle cx="6" cy="6" r="2.5"/>
      </g>
    }
    <g class="banner" transform={move_to(@points, motion.banner_progress(crossing, elapsed))}>
      <path d="M-36 -41 h72 a6 6 0 0 1 6 6 v10 a6 6 0 0 1 -6 6 h-31 l-5 6 l-5 -6 h-31 a6 6 0 0 1 -6 -6 v-10 a6 6 0 0 1 6 -6Z"/>
      <text y="-25">"{class.label()} · {crossing.party.headcount}"</text>
    </g>
  </g>
}

fn move_to(points: [campus.Point], progress: F64) -> Text {
  (x, y) = motion.point_along(points, progress)
  "translate({x.to_fixed(1)} {y.to_fixed(1)})"
}

// The way to each shelter that the rain calls for. It's bright from the warning until the class is
// in.
pub view Trails() {
  for stay in planner.day.stays.filter(it => it.role is :shelter(_)) key stay.gathering.id {
    // Each class has its own lane, so that two trails on one path both show.
    lane = Int(stay.gathering.class) * 2 - 5

    // A class that goes to its tent first is racing the rain, even if it isn't due until later.
    is_via_tent =
      planner.day.stays.any(it => it.gathering.id == stay.gathering.id and not it.meets_rain())
    deadline = if is_via_tent { weather.rain.start } else { stay.due }
    <polyline
      class="trail"
      class.lit={
        min(stay.trip.departs, deadline - weather.warning)
          <= weather.time
          <= max(stay.trip.arrives, deadline)
      }
      class.stranded={planner.day.strands(stay)}
      data-class={stay.gathering.class}
      points={stay.trip.crossing.route().points.map(((x, y)) => "{x + lane},{y + lane}").join(" ")}
    />
  }
}

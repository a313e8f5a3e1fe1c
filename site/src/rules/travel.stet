// How long it takes a whole class to get from one place to another.
import ./campus { Place }
import ./classes { Party }
import ./routes { Route }

pub const cart_seats = 5
pub const cart_pace = 200
pub const minutes_to_gather = 3
const minutes_to_board = 2
const steps_a_minute = 40

// A class keeps together, so everyone goes round the stairs if anyone has to.
pub data Crossing { party: Party, from: Place, to: Place, meters: u16, steps: u16 }

pub fn Crossing.new(party: Party, from: Place, to: Place) -> Crossing {
  route = routes.between(from, to, avoids_stairs: party.avoids_stairs())
  Crossing { party, from, to, meters: route.meters, steps: route.steps }
}

pub fn Crossing.route(self) -> Route {
  routes.between(@from, @to, avoids_stairs: @party.avoids_stairs())
}

// The time from the word to go until the last person is there.
pub fn Crossing.minutes(self) -> Int {
  claim result >= 0
  claim (result == 0) == (@from == @to)

  // Nobody is asked to walk faster than their class's pace.
  claim if @from != @to and @party.riders < @party.headcount { result * @party.pace >= @meters }

  if @from == @to { return 0 }
  minutes_to_gather + max(@walking_minutes(), @carting_minutes())
}

pub fn Crossing.walking_minutes(self) -> Int {
  if @party.walkers() == 0 { return 0 }
  Int(@meters).ceil_div(@party.pace) + Int(@steps).ceil_div(steps_a_minute)
}

// The carts don't have to come back after their last run.
pub fn Crossing.carting_minutes(self) -> Int {
  if @party.riders == 0 { return 0 }
  @run_count() * @round_trip_minutes() - @driving_minutes()
}

pub fn Crossing.driving_minutes(self) -> Int { Int(@meters).ceil_div(cart_pace) }

fn Crossing.round_trip_minutes(self) -> Int { minutes_to_board + 2 * @driving_minutes() }

fn Crossing.run_count(self) -> Int { @party.riders.ceil_div(@party.carts * cart_seats) }

// One drive by a class's carts. Its times count from the word to go.
pub data Run { riders: Int, boards: Int, arrives: Int }

pub fn Crossing.runs(self) -> List<Run> {
  // Every rider gets a seat, and no cart is overloaded.
  claim result.sum(run => run.riders) == @party.riders
  claim every run in result { 1 <= run.riders <= @party.carts * 5 }

  var runs = List<Run>(), waiting: Int = @party.riders, boards = minutes_to_gather
  while waiting > 0 {
    riders = min(waiting, @party.carts * cart_seats)
    runs.push(Run { riders, boards, arrives: boards + minutes_to_board + @driving_minutes() })
    waiting -= riders
    boards += @round_trip_minutes()
  }

  runs
}

// How long it takes a whole class to get from one place to another.
import ./campus { Place }
import ./classes { Party }
import ./routes { Route }

pub const cart_seats = 5
pub const cart_pace = 200
pub const minutes_to_gather = 3
const minutes_to_board = 2
const steps_a_minute = 40

// A class keeps together, so everyone goes round the stairs if anyone has to.
pub type Crossing {
  pub readonly party: Party,
  pub readonly from: Place,
  pub readonly to: Place,
  pub readonly meters: u16,
  pub readonly steps: u16,
}
  // Its meters and steps are its route's.
  claim @meters == routes.between(@from, @to, avoids_stairs: @party.riders > 0).meters
  claim @steps == routes.between(@from, @to, avoids_stairs: @party.riders > 0).steps

pub fn Crossing.new(party: Party, from: Place, to: Place) -> Crossing {
  route = routes.between(from, to, avoids_stairs: party.avoids_stairs())
  Crossing { party, from, to, meters: route.meters, steps: route.steps }
}

pub fn Crossing.route(self) -> Route {
  // The route that's drawn is the one that's timed.
  claim result.meters == @meters and result.steps == @steps

  routes.between(@from, @to, avoids_stairs: @party.avoids_stairs())
}

// The time from the word to go until the last person is there.
pub fn Crossing.minutes(self) -> Int {
  claim result >= 0
  claim (result == 0) == (@from == @to)

  // Nobody is asked to walk faster than their class's pace.
  claim if @from != @to and @party.riders < @party.headcount { result * @party.pace >= @meters }

  // It takes 3 minutes to gather, and then lasts just until the walkers and the last cart are in.
  claim if @from != @to {
    @is_over_after(result - 3) and not @is_over_after(result - 4)
  }

  if @from == @to { return 0 }
  minutes_to_gather + max(@walking_minutes(), @carting_minutes())
}

// Whether everyone is in, this long after gathering. Each 40 steps cost the walkers a minute.
spec fn Crossing.is_over_after(self, minutes: Int) -> Bool {
  on_the_level = minutes - (@steps + 39) / 40
  drive = (@meters + 199) / 200
  runs_made = (minutes + drive) / (2 + 2 * drive)
  (@party.riders == @party.headcount or on_the_level * @party.pace >= @meters)
    and (@party.riders == 0 or runs_made * @party.carts * 5 >= @party.riders)
}

pub fn Crossing.walking_minutes(self) -> Int {
  if @party.walkers() == 0 { return 0 }
  Int(@meters).ceil_div(@party.pace) + Int(@steps).ceil_div(steps_a_minute)
}

// The carts don't have to come back after their last run.
pub fn Crossing.carting_minutes(self) -> Int {
  if @party.riders == 0 { return 0 }
  @run_count() * @round_trip_minutes() - @driving_minutes()
}

pub fn Crossing.driving_minutes(self) -> Int { Int(@meters).ceil_div(cart_pace) }

fn Crossing.round_trip_minutes(self) -> Int { minutes_to_board + 2 * @driving_minutes() }

fn Crossing.run_count(self) -> Int { @party.riders.ceil_div(@party.carts * cart_seats) }

// One drive by a class's carts. Its times count from the word to go.
pub data Run { riders: Int, boards: Int, arrives: Int }

pub fn Crossing.runs(self) -> List<Run> {
  // Every rider gets a seat, and no cart is overloaded.
  claim result.sum(run => run.riders) == @party.riders
  claim every run in result { 1 <= run.riders <= @party.carts * 5 }

  // The carts first board once the class has gathered, and then as soon as they've driven back.
  // Boarding takes 2 minutes, and no cart beats 200 meters a minute.
  claim every i, run in result {
    run.boards == if i == 0 { 3 } else { result[i - 1].arrives + (@meters + 199) / 200 }
  }

  claim every run in result { run.arrives == run.boards + 2 + (@meters + 199) / 200 }

  // The last cart is in by the time that the class counts as being there.
  claim if @from != @to {
    every run in result { run.arrives <= @minutes() }
  }

  var runs = List<Run>(), waiting: Int = @party.riders, boards = minutes_to_gather
  while waiting > 0 {
    invariant boards == 3 + runs.size * @round_trip_minutes()
    invariant waiting == max(0, @party.riders - runs.size * (@party.carts * 5))
    invariant every run in runs { run.arrives <= 3 + @carting_minutes() }

    riders = min(waiting, @party.carts * cart_seats)
    runs.push(Run { riders, boards, arrives: boards + minutes_to_board + @driving_minutes() })
    waiting -= riders
    boards += @round_trip_minutes()
  }

  runs
}

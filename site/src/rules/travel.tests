const young = Party { headcount: 200, pace: 80 }
const elders = Party { headcount: 45, pace: 35, riders: 22, carts: 2 }

test "a class with no riders takes the stairs" {
  // 3 minutes to gather, 360 m at 80 m a minute, and a minute for the 40 steps.
  expect Crossing(young, :lodge, :library).minutes() == 3 + 5 + 1
}

test "one rider sends the whole class the long way round" {
  crossing = Crossing(Party { ..young, riders: 1 }, :lodge, :library)
  expect (crossing.meters, crossing.steps, crossing.minutes()) == (990, 0, 3 + 13)
}

test "carts shuttle until every rider is across" {
  // It's 430 m, which is 13 minutes on foot and 3 by cart.
  crossing = Crossing(elders, :lakeside, :boathouse)
  expect crossing.runs() == [
    Run { riders: 10, boards: 3, arrives: 8 },
    Run { riders: 10, boards: 11, arrives: 16 },
    Run { riders: 2, boards: 19, arrives: 24 },
  ]
  expect crossing.minutes() == 24
  expect Crossing(Party { ..elders, carts: 5 }, :lakeside, :boathouse).minutes() == 3 + 13
}

test "a class that all rides isn't held to a walker's pace" {
  party = Party { headcount: 5, pace: 20, riders: 5 }
  expect Crossing(party, :lakeside, :boathouse).minutes() == 3 + 2 + 3
}

test "the last cart is in by the end of a crossing" (party: Party, from: Place, to: Place) {
  crossing = Crossing(party, from, to)
  expect from == to or crossing.runs().all(run => run.arrives <= crossing.minutes())
}

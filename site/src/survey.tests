import ./rules/clock
import ./rules/examples { on_the_hour, with_equal_numbers }
import ./rules/generated { Packed }
import ./rules/rain { Rain }

fn covering<Words: Copy>(all: [Span<Words>], start: Int) -> List<Span<Words>> {
  all.filter(it => it.first <= start <= it.last)
}

test "a tent with no shelter is a risk from the morning until it's over" {
  risky = risks(with_equal_numbers([on_the_hour(:tenth, 15, 17, :green)]), 30)
    .filter(it => it.stranded == [:tenth])
  expect (risky.size, risky.last()?.start) == (8 * 12, some(clock.at(16, 55)))
}

test "gatherings that start together go youngest first, whichever was entered first" {
  plan = with_equal_numbers([
    on_the_hour(:sixtieth, 15, 16, :green),
    on_the_hour(:fifth, 15, 17, :field),
    on_the_hour(:fortieth, 9, 10, :gym),
    on_the_hour(:tenth, 14, 18, :orchard),
  ])
  expect tents(plan, 30).map(it => it.gathering.class) == [:tenth, :fifth, :sixtieth]
}

test "every start has the stranded classes and the calls of that rain" (
  packed: Packed,
  warning: Warning,
) {
  plan = packed.plan()
  (stranded, all) = (strandings(risks(plan, warning)), tents(plan, warning))
  for start in clock.opening..=clock.closing by 5 {
    day = Day(plan, Rain { start, warning })
    expect stranded.flat_map(it => covering(it.runs, start).map(_ => it.subject)) == day.stranded()
    for tent in all {
      listed = covering(tent.rows, start).map(it => (it.words, it.times.first()?.given(start)))
      calls = day.calls().filter(it => it.gathering == tent.gathering)
      expect listed == calls.map(it => (wording.call(it, day), it.call_by()))
    }
  }
}

test "a driver who follows the sheet makes the moves of that rain, from the first that differs" (
  packed: Packed,
  warning: Warning,
) {
  set_time_limit(2m)
  plan = packed.plan()
  all = crews(plan, warning)
  for start in clock.opening..=clock.closing by 5 {
    day = Day(plan, Rain { start, warning })
    for crew in all {
      fair = List.filled_by(crew.fair.words.size, i => (crew.fair.times[i], crew.fair.words[i]))
      wet = day.itineraries[Int(crew.class)].trips.map(
        trip => (trip.departs, wording.move(crew.class, trip, day))
      )
      blocks = covering(crew.blocks, start)
      expect blocks.size == if wet == fair { 0 } else { 1 }
      for block in blocks {
        (kept, moves) = (block.words.kept, block.words.moves)
        rest = List.filled_by(moves.size, i => (block.times[i].given(start), moves[i]))
        expect fair[..kept] + rest == wet and fair.get(kept) != rest.first()
      }
    }
  }
}

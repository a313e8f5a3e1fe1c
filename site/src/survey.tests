import ./rules/advice
import ./rules/clock
import ./rules/examples { gathering, plan_of }
import ./rules/generated { Packed }
import ./rules/rain { Rain }

fn covering<Words: Copy>(all: [Span<Words>], start: Int) -> List<Span<Words>> {
  all.filter(it => it.first <= start <= it.last)
}

test "gatherings that start together go youngest first, whichever was entered first" {
  plan = plan_of([
    gathering(:sixtieth, 15, 16, :green),
    gathering(:fifth, 15, 17, :field),
    gathering(:fortieth, 9, 10, :gym),
    gathering(:tenth, 14, 18, :orchard),
  ])
  expect tents(plan, 30).map(it => it.gathering.class) == [:tenth, :fifth, :sixtieth]
}

test "every start has the stranded classes and the calls of that rain" (
  packed: Packed,
  warning: Warning,
) {
  plan = packed.plan()
  (stranded, all) = (strandings(advice.risks(plan, warning)), tents(plan, warning))
  for start in clock.opening..=clock.closing by 5 {
    day = Day(plan, Rain { start, warning })
    expect stranded.flat_map(it => covering(it.runs, start).map(_ => it.class)) == day.stranded()
    for tent in all {
      listed = covering(tent.rows, start).map(it => (it.words, it.times.first()?.given(start)))
      calls = day.calls().filter(it => it.gathering == tent.gathering)
      expect listed == calls.map(it => (wording.call(it, day), it.call_by()))
    }
  }
}

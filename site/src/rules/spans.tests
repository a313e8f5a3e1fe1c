import ./clock { at }

fn said(words: Str, times: List<Int>) -> Reading<Text>? { Reading { words: Text(words), times } }

fn summed_up(readings: List<Reading<Text>?>) -> List<Text> {
  of(readings)
    .map(span => "{span.label()} {span.words}: {span.times.map(it => it.text()).join(", ")}")
}

test "the starts run from 9:00 AM to 11:00 PM" {
  expect (start_at(0), start_at(1), start_at(start_count - 1)) == (at(9, 0), at(9, 5), at(23, 0))
}

test "each of a span's times is fixed on the clock, or follows the rain" {
  readings = List.filled_by(3, i => said("Go", [527 + 5 * i, 540 + 5 * i, 548 + 5 * i, 600]))
  expect summed_up(readings) == ["9:00–9:10 AM Go: Rain − 13, Rain, Rain + 8, 10:00 AM"]
}

test "a start that would suit two spans goes to the earlier, and one that's alone has clock times" {
  expect summed_up([600, 600, 605, 610, 610].map(time => said("Go", [time])))
    == ["9:00–9:05 AM Go: 10:00 AM", "9:10–9:15 AM Go: Rain + 55", "9:20 AM Go: 10:10 AM"]
}

test "a span ends at a gap, other words, another number of times, or a time that jumps" {
  go = said("Go", [600])
  expect summed_up([go, none, go]) == ["9:00 AM Go: 10:00 AM", "9:10 AM Go: 10:00 AM"]
  for next in [said("Stay", [600]), said("Go", []), said("Go", [600, 600]), said("Go", [604])] {
    expect summed_up([go, next]).size == 2
  }

  expect summed_up([]) == [] and summed_up([none, none]) == []
}

// The rule for a span, taken from its wording.
fn could_be_one_span(readings: [Reading<Text>?]) -> Bool {
  all = readings.filter_map(it => it)
  if all.size < readings.size { return false }
  first = all[0]
  if all.any(it => it.words != first.words or it.times.size != first.times.size) { return false }
  for column, time in first.times {
    seen = all.map(it => it.times[column])
    if seen != List.filled(all.size, time) and seen != List.filled_by(all.size, i => time + 5 * i) {
      return false
    }
  }

  true
}

type Step = same | first_moves | second_moves | both_move | reworded | gap
type Repeats = Int where 1 <= it <= 4
type Steps = List<(Step, Repeats)> where it.size <= 40

test "each span is as long as it can be" (steps: Steps) {
  var readings = List<Reading<Text>?>(), words = "", first = 600, second = 700
  for (step, repeats) in steps {
    for _ in 0..repeats {
      if step is :first_moves | :both_move { first += 5 }
      if step is :second_moves | :both_move { second += 5 }
      if step == :reworded { words += "!" }
      readings.push(if step == :gap { none } else { said(words, [first, second]) })
    }
  }

  for span in of(readings) {
    (from, to) = ((span.first - 540) / 5, (span.last - 540) / 5 + 1)
    expect could_be_one_span(readings[from..to])
    expect to == readings.size or not could_be_one_span(readings[from..to + 1])
    expect span.first < span.last or span.times.all(it => it is :on_clock(_))
  }
}

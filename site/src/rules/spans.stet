// Sums up what's said for each start of the rain, in spans of starts that read alike.
import ./clock { Minute }
import ./starts { rain_step, start_at, start_count }

pub type Time = on_clock(Int) | from_rain(Int)

// What the clock shows, if the rain begins at `start`.
pub fn Time.given(self, start: Int) -> Int {
  match self {
    :on_clock(time) => time
    :from_rain(minutes) => start + minutes
  }
}

pub fn Time.plus(self, later: Int) -> Time {
  match self {
    :on_clock(time) => :on_clock(time + later)
    :from_rain(minutes) => :from_rain(minutes + later)
  }
}

pub fn Time.text(self) -> Text {
  match self {
    :on_clock(time) => clock.text(time)
    :from_rain(0) => "Rain"
    :from_rain(minutes) => if minutes < 0 { "Rain − {-minutes}" } else { "Rain + {minutes}" }
  }
}

pub fn Time.short_text(self) -> Text {
  if self is :on_clock(time) { clock.short_text(time) } else { @text() }
}

// What's said for one start. `words` has all of it but the times.
pub data Reading<Words> { words: Words, times: List<Int> = [] }

// What's said for each start from `first` to `last`.
pub data Span<Words> { key first: Minute, last: Minute, words: Words, times: List<Time> }

pub fn Span.label(self) -> Text {
  if @first == @last { clock.text(@first) } else { clock.span_text(@first, @last) }
}

// The spans say just this for that start, or leave the start out if there's nothing to say.
pub spec fn give<Words: Equal>(spans: [Span<Words>], start: Int, reading: Reading<Words>?) -> Bool {
  (reading is none or any span in spans { span.first <= start <= span.last })
    and every span in spans {
      if span.first <= start <= span.last { reading is some(said) and says(span, start, said) }
    }
}

spec fn says<Words: Equal>(span: Span<Words>, start: Int, reading: Reading<Words>) -> Bool {
  span.words == reading.words
    and span.times.size == reading.times.size
    and every i, time in span.times {
      match time {
        :on_clock(fixed) => reading.times[i] == fixed
        :from_rain(minutes) => reading.times[i] - start == minutes
      }
    }
}

// They're in order, and no start is in two of them.
pub spec fn are_apart<Words>(spans: [Span<Words>]) -> Bool {
  every later, span in spans {
    span.first <= span.last and every earlier in 0..later { spans[earlier].last < span.first }
  }
}

// `readings` has an entry for each start. From the first on, each span is as long as it can be.
pub fn of<Words: Equal + Copy>(readings: [Reading<Words>?]) -> List<Span<Words>> {
  require readings.size <= start_count
  claim every i, reading in readings { give(result, start_at(i), reading) }
  claim are_apart(result)
  claim every span in result { span.first % 5 == 0 and span.last % 5 == 0 }

  var found = List<Span<Words>>()
  for i, entry in readings {
    invariant are_apart(found)
    invariant every span in found { span.last < 9 * 60 + 5 * i }
    invariant every done in 0..i { give(found, start_at(done), readings[done]) }

    (start, reading) = (start_at(i), entry else continue)
    if found.last() is some(open) and stretched(open, start, reading) is some(longer) {
      found[found.size - 1] = longer
    } else {
      times = reading.times.map(time => Time.on_clock(time))
      found.push(Span { first: start, last: start, words: reading.words, times })
    }
  }

  found
}

// Unbroken starts, of which there's nothing more to say.
pub type Run = Span<()>

pub spec fn include(runs: [Run], start: Int) -> Bool {
  any run in runs { run.first <= start <= run.last }
}

// `is_in` has an entry for each start.
pub fn runs_where(is_in: [Bool]) -> List<Run> {
  require is_in.size <= start_count
  claim are_apart(result)
  claim every i, wanted in is_in { include(result, start_at(i)) == wanted }

  of(is_in.map(blank_if))
}

fn blank_if(is_in: Bool) -> Reading<()>? {
  if is_in { Reading { words: () } } else { none }
}

fn stretched<Words: Equal + Copy>(
  span: Span<Words>,
  start: Minute,
  next: Reading<Words>,
) -> Span<Words>? {
  // It says what's next, and all that it said before.
  claim if result is some(longer) {
    longer == Span { ..span, last: start, times: longer.times }
      and start == span.last + 5
      and says(longer, start, next)
      and longer.times.size == span.times.size
      and every i, time in span.times { stands_for(longer.times[i], time, span) }
  }

  if start != span.last + rain_step
      or next.words != span.words
      or next.times.size != span.times.size {
    return none
  }

  var times = List<Time>()
  for i, time in span.times {
    // A span's second start settles which of its times follow the rain.
    is_loose = span.first == span.last and time.given(start) != next.times[i]
    settled: Time = if is_loose { :from_rain(time.given(span.first) - span.first) } else { time }
    if settled.given(start) != next.times[i] { return none }
    times.push(settled)
  }

  Span { ..span, last: start, times }
}

// The two times are the same for each of the span's starts.
spec fn stands_for<Words>(settled: Time, time: Time, span: Span<Words>) -> Bool {
  settled == time
    or (span.first == span.last
      and time is :on_clock(fixed)
      and settled is :from_rain(minutes)
      and span.first + minutes == fixed)
}

// Times are minutes after midnight on the Saturday of the reunion.

pub const opening = 9 * 60
pub const closing = 23 * 60

// A time at which a gathering or the rain can begin. Trips may run outside these hours.
pub type Minute = Int where opening <= it <= closing

pub fn at(hour: Int, minute: Int) -> Int { hour * 60 + minute }

pub fn text(time: Int) -> Text { "{short_text(time)} {half_of_day(time)}" }

pub fn short_text(time: Int) -> Text { "{hour_of(time)}:{time.floor_mod(60).zero_pad(2)}" }

pub fn hour_text(time: Int) -> Text { "{hour_of(time)} {half_of_day(time)}" }

pub fn span_text(from: Int, to: Int) -> Text {
  first = if half_of_day(from) == half_of_day(to) { short_text(from) } else { text(from) }
  "{first}–{text(to)}"
}

fn hour_of(time: Int) -> Int { (time.floor_div(60) - 1).floor_mod(12) + 1 }

fn half_of_day(time: Int) -> Str {
  if time.floor_mod(24 * 60) < 12 * 60 { "AM" } else { "PM" }
}

expect text(at(16, 5)) == "4:05 PM"
expect text(at(12, 0)) == "12:00 PM"
expect text(at(24, 20)) == "12:20 AM"
expect span_text(at(15, 0), at(17, 30)) == "3:00–5:30 PM"
expect span_text(at(11, 30), at(13, 0)) == "11:30 AM–1:00 PM"

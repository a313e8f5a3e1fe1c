// The starts of the rain that are tried: each five minutes from 9:00 AM to 11:00 PM.
import ./clock { Minute }
import ./rain { Rain, Warning }

// The rain's start moves in steps of this many minutes.
pub const rain_step = 5
pub const start_count = (clock.closing - clock.opening) / rain_step + 1

// The starts are numbered from 0, which is 9:00 AM.
pub fn start_at(position: Int) -> Minute {
  require 0 <= position < start_count
  claim result == 9 * 60 + 5 * position

  clock.opening + rain_step * position
}

pub fn every_rain(warning: Warning) -> List<Rain> {
  // That's each five minutes from 9:00 AM to 11:00 PM.
  claim result.size == 14 * 12 + 1
  claim every i, rain in result { rain.start == 9 * 60 + 5 * i and rain.warning == warning }

  List.filled_by(start_count, i => Rain { start: start_at(i), warning })
}

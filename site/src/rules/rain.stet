import ./clock { Minute }
import ./plan { Gathering }

pub type Warning = Int where 0 <= it <= 120

// Once it starts, the rain lasts all day. The radar shows it `warning` minutes ahead.
pub data Rain { start: Minute, warning: Warning }

// The earliest that anyone can make a call.
pub fn Rain.seen_at(self) -> Int { @start - @warning }

pub fn Rain.falls_on(self, gathering: Gathering) -> Bool {
  gathering.is_outdoors() and @start < gathering.end
}

// A class is due in its shelter once both the rain and its gathering have begun.
pub fn Rain.shelter_due(self, gathering: Gathering) -> Int { max(@start, gathering.start) }

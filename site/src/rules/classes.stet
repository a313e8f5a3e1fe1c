// The classes that have come back, and who is in each.
import json { Json }
import ./campus { Place }

pub table Class | years: Int | home: Place {
  fifth         | 5          | :dorms
  tenth         | 10         | :dorms
  twenty_fifth  | 25         | :lodge
  fortieth      | 40         | :inn
  fiftieth      | 50         | :inn
  sixtieth      | 60         | :lodge
}

pub Class is Json

pub fn Class.label(self) -> Text { "{@years}th" }

pub type Headcount = Int where 1 <= it <= 500, "Enter from 1 to 500 people."
pub type Riders = Int where 0 <= it <= 500, "Enter from 0 to 500 people."
pub type Pace = Int where 20 <= it <= 120, "Enter from 20 to 120 meters a minute."
pub type Carts = Int where 1 <= it <= 12, "Enter from 1 to 12 carts."

// A class's people. The riders are those who need a cart, and they can't climb stairs.
pub data Party { headcount: Headcount, pace: Pace, riders: Riders = 0, carts: Carts = 1 }
  where riders <= headcount

pub Party is Json

pub fn Party.walkers(self) -> Int { @headcount - @riders }

pub fn Party.avoids_stairs(self) -> Bool { @riders > 0 }

// Where things are drawn. A unit of the drawing is a meter of the campus.
import ../rules/campus { Place }

pub const width = 1200
pub const height = 640

pub data Footprint { x: Int, y: Int, width: Int, height: Int = 108 }

pub table footprint(place: Place) -> Footprint {
  :field     => Footprint { x: 26, y: 270, width: 196 }
  :green     => Footprint { x: 400, y: 270, width: 186 }
  :orchard   => Footprint { x: 738, y: 54, width: 170 }
  :garden    => Footprint { x: 985, y: 288, width: 190 }
  :lakeside  => Footprint { x: 296, y: 492, width: 172 }
  :gym       => Footprint { x: 252, y: 52, width: 196 }
  :commons   => Footprint { x: 682, y: 276, width: 180 }
  :chapel    => Footprint { x: 992, y: 52, width: 186 }
  :playhouse => Footprint { x: 731, y: 505, width: 174 }
  :library   => Footprint { x: 523, y: 52, width: 164 }
  :boathouse => Footprint { x: 64, y: 462, width: 168 }
  :dorms     => Footprint { x: 55, y: 76, width: 120, height: 64 }
  :lodge     => Footprint { x: 550, y: 534, width: 124, height: 64 }
  :inn       => Footprint { x: 1030, y: 516, width: 120, height: 64 }
}

pub fn Footprint.middle(self) -> Int { @x + @width / 2 }

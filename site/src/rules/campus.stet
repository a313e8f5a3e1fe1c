// The campus of Alder College: its places, and the paths between them.
import json { Json }

// Every lawn has a tent on it. A house is where a class sleeps, and holds no gatherings.
pub type Kind = lawn | hall | house

pub table Place | label: Str      | kind: Kind | seats: Int | door: Point {
  field         | "Playing Field" | :lawn      | 400        | (222, 325)
  green         | "The Green"     | :lawn      | 320        | (400, 325)
  orchard       | "Orchard"       | :lawn      | 200        | (842, 162)
  garden        | "Rose Garden"   | :lawn      | 140        | (985, 345)
  lakeside      | "Lakeside"      | :lawn      | 240        | (468, 545)
  gym           | "Gym"           | :hall      | 400        | (350, 160)
  commons       | "Commons"       | :hall      | 260        | (770, 384)
  chapel        | "Old Chapel"    | :hall      | 240        | (1085, 160)
  playhouse     | "Playhouse"     | :hall      | 180        | (905, 555)
  library       | "Library"       | :hall      | 120        | (605, 160)
  boathouse     | "Boathouse"     | :hall      | 80         | (232, 520)
  dorms         | "North Dorms"   | :house     | 0          | (115, 140)
  lodge         | "Alumni Lodge"  | :house     | 0          | (612, 534)
  inn           | "College Inn"   | :house     | 0          | (1030, 545)
}

pub Place is Json

pub type Venue = Place where it.kind != :house
pub type Hall = Place where it.kind == :hall

pub const venues: List<Venue> = Place.all.filter_map(place => Venue.of(place))
pub const halls: List<Hall> = Place.all.filter_map(place => Hall.of(place))

// Meters east and south of the campus's northwest corner.
pub type Point = (Int, Int)

// A path can be taken either way. `steps` counts its stairs.
pub data Footpath { from: Point, to: Point, meters: Int, steps: Int = 0 }

const north_gate = (150, 215)
const gym_corner = (320, 220)
const library_corner = (625, 210)
const hill_foot = (915, 225)
const west_cross = (305, 330)
const east_cross = (925, 340)
const lake_corner = (285, 440)
const sundial = (500, 440)
const fountain = (630, 430)
const commons_corner = (775, 435)
const south_gate = (950, 450)

pub const paths: List<Footpath> = [
  Footpath { from: north_gate, to: gym_corner, meters: 170 },
  Footpath { from: gym_corner, to: library_corner, meters: 310 },
  Footpath { from: library_corner, to: hill_foot, meters: 290 },
  Footpath { from: gym_corner, to: west_cross, meters: 110 },
  Footpath { from: west_cross, to: lake_corner, meters: 110 },
  Footpath { from: library_corner, to: fountain, meters: 220, steps: 40 },
  Footpath { from: hill_foot, to: east_cross, meters: 120 },
  Footpath { from: east_cross, to: south_gate, meters: 110 },
  Footpath { from: lake_corner, to: sundial, meters: 220 },
  Footpath { from: sundial, to: fountain, meters: 130 },
  Footpath { from: fountain, to: commons_corner, meters: 150 },
  Footpath { from: commons_corner, to: south_gate, meters: 180 },
  Footpath { from: Place.field.door, to: west_cross, meters: 80 },
  Footpath { from: Place.green.door, to: west_cross, meters: 100 },
  Footpath { from: Place.orchard.door, to: hill_foot, meters: 100 },
  Footpath { from: Place.garden.door, to: east_cross, meters: 60 },
  Footpath { from: Place.lakeside.door, to: sundial, meters: 110 },
  Footpath { from: Place.gym.door, to: gym_corner, meters: 70 },
  Footpath { from: Place.commons.door, to: commons_corner, meters: 50 },
  Footpath { from: Place.chapel.door, to: hill_foot, meters: 180, steps: 64 },
  Footpath { from: Place.playhouse.door, to: south_gate, meters: 110 },
  Footpath { from: Place.library.door, to: library_corner, meters: 50 },
  Footpath { from: Place.boathouse.door, to: lake_corner, meters: 100 },
  Footpath { from: Place.dorms.door, to: north_gate, meters: 80 },
  Footpath { from: Place.lodge.door, to: fountain, meters: 90 },
  Footpath { from: Place.inn.door, to: south_gate, meters: 120 },
]

// One class's moves, for the students who drive its carts.
import fields
import extra/data_table
import ../rules/clock
import ../rules/day { Day }
import ../rules/itinerary { Itinerary, Trip }
import ../rules/stay { Stay, stairs_on }
import ../rules/travel { Run }
import ../wording
import ./sketch { Sketch }

pub data MoveRow {
  departs: Int,
  start: Text,
  way: Text,
  purpose: Text,
  runs: Text,
  end: Text,
  trouble: Text,
  is_for_rain: Bool,
}

pub MoveRow is fields.Fields

const columns = [
  data_table.column("start", "Be there", sortable: false, width: 88),
  data_table.column("way", "Move", sortable: false, cell_class: "wrap"),
  data_table.column("runs", "Riders to pick up", sortable: false, cell_class: "wrap"),
  data_table.column("end", "All in by", sortable: false, width: 88),
]

pub view CrewSheet(itinerary: Itinerary, day: Day, heading: Str) {
  live rows = itinerary.trips.map(trip => row_for(trip, day.stay_after(itinerary.class, trip), day))
  live table = data_table.table(@rows, row => "{row.departs}", columns, is_paged: false)
  live rain_moves =
    day.stays.filter(it => it.gathering.class == itinerary.class and it.role is :shelter(_))

  (name, party) = (itinerary.class.label(), itinerary.party)

  <section id="crew-{itinerary.class.name}">
    <h3>"Drivers for the {name}"</h3>
    <p>
      "{heading}. {party.carts.with_noun("cart", "carts")} for {party.riders.with_noun("rider", "riders")}, and {party.walkers()} on foot."
    </p>
    <data_table.Table table={@table} label="Moves of the {name}">
      view cell(row, field) {
        if field == "way" {
          <Way row={row}/>
        } else {
          <span class="cell-{field}">{@table.cell_text(row, field)}</span>
        }
      }
    </data_table.Table>
    <Sketch routes={@rain_moves.map(it => it.trip.crossing.route())}/>
  </section>
}

view Way(row: MoveRow) {
  <div class.for-rain={row.is_for_rain}>
    <b>{row.way}</b>
    <small>{row.purpose}</small>
    if not row.trouble.is_empty() { <small class="warning">"Trouble: {row.trouble}"</small> }
  </div>
}

fn row_for(trip: Trip, stay: Stay?, day: Day) -> MoveRow {
  MoveRow {
    departs: trip.departs,
    start: clock.text(trip.departs),
    way: "{trip.crossing.from.label} → {trip.crossing.to.label}",
    purpose: purpose_of(stay),
    runs: trip.crossing.runs().map(run => pickup(trip, run)).join(", "),
    end: clock.text(trip.arrives),
    trouble: (stay?.troubles(day.stays) else stairs_on(trip.crossing)).map(wording.brief)
      .join(", "),
    is_for_rain: stay?.role is some(:shelter(_)),
  }
}

fn purpose_of(next: Stay?) -> Text {
  stay = next else return "Home"
  if stay.role is :shelter(_) { "Rain move: {stay.gathering.title}" } else { stay.gathering.title }
}

fn pickup(trip: Trip, run: Run) -> Text {
  "{run.riders} at {clock.short_text(trip.departs + run.boards)}"
}

// One class's moves, for the students who drive its carts.
import fields
import extra/data_table
import ../rules/classes { Class, Party }
import ../rules/day { Day }
import ../rules/itinerary { Itinerary }
import ../rules/rain { Rain }
import ../rules/spans { Time }
import ../rules/travel { Run }
import ../wording { Move }
import ./legend { RadarNote }
import ./sketch { Sketch }

pub data MoveRow {
  position: Int,
  start: Text,
  way: Text,
  purpose: Text,
  runs: Text,
  end: Text,
  trouble: Text,
  is_for_rain: Bool,
}

pub MoveRow is fields.Fields

const columns = [
  data_table.column("start", "Be there", sortable: false, width: 88),
  data_table.column("way", "Move", sortable: false, cell_class: "wrap"),
  data_table.column("runs", "Riders to pick up", sortable: false, cell_class: "wrap"),
  data_table.column("end", "All in by", sortable: false, width: 88),
]

pub view CrewSheet(itinerary: Itinerary, day: Day, rain: Rain?, heading: Str) {
  live moves = itinerary.trips.map(trip => wording.move(itinerary.class, trip, day))
  live times = itinerary.trips.map(trip => Time.on_clock(trip.departs))
  live rain_moves =
    day.stays.filter(it => it.gathering.class == itinerary.class and it.role is :shelter(_))

  name = itinerary.class.label()

  <DriversPage class={itinerary.class} party={itinerary.party} heading={heading}>
    <RadarNote rain={rain}/>
    <MoveTable label="Moves of the {name}" moves={@moves} times={@times}/>
    <Sketch routes={@rain_moves.map(it => it.trip.crossing.route())}/>
  </DriversPage>
}

pub view DriversPage(class: Class, party: Party, heading: Str, children: view()) {
  <section id="crew-{class.name}">
    <h3>"Drivers for the {class.label()}"</h3>
    <p>
      "{heading}. {party.carts.with_noun("cart", "carts")} for {party.riders.with_noun("rider", "riders")}, and {party.walkers()} on foot."
    </p>
    children()
  </section>
}

// `times` has when each move begins.
pub view MoveTable(label: Str, moves: List<Move>, times: List<Time>) {
  live rows = List.filled_by(moves.size, i => row_for(i, moves[i], times[i]))
  live table = data_table.table(@rows, row => "{row.position}", columns, is_paged: false)

  <data_table.Table table={@table} label={label}>
    view cell(row, field) {
      if field == "way" {
        <Way row={row}/>
      } else {
        <span class="cell-{field}">{@table.cell_text(row, field)}</span>
      }
    }
  </data_table.Table>
}

view Way(row: MoveRow) {
  <div class.for-rain={row.is_for_rain}>
    <b>{row.way}</b>
    <small>{row.purpose}</small>
    if not row.trouble.is_empty() { <small class="warning">"Trouble: {row.trouble}"</small> }
  </div>
}

fn row_for(position: Int, move: Move, departs: Time) -> MoveRow {
  crossing = move.crossing
  MoveRow {
    position,
    start: departs.text(),
    way: "{crossing.from.label} → {crossing.to.label}",
    purpose: move.purpose,
    runs: crossing.runs().map(run => pickup(departs, run)).join(", "),
    end: departs.plus(crossing.minutes()).text(),
    trouble: move.trouble,
    is_for_rain: move.is_for_rain,
  }
}

fn pickup(departs: Time, run: Run) -> Text {
  "{run.riders} at {departs.plus(run.boards).short_text()}"
}

// The latest moment to make the call for each tent.
import fields
import extra/data_table
import ../rules/classes { Class }
import ../rules/clock
import ../rules/day { Day }
import ../rules/stay { Stay }
import ../state/planner
import ../state/weather
import ../wording

pub data CallRow {
  id: Int,
  class: Class,
  time: Text,
  name: Text,
  move: Text,
  cuts_short: Text,
  trouble: Text,
}

pub CallRow is fields.Fields

const columns = [
  data_table.column("time", "Call by", sortable: false, width: 84),
  data_table.column("name", "Tent", sortable: false, cell_class: "wrap"),
]

fn row_for(stay: Stay, day: Day) -> CallRow {
  (gathering, crossing) = (stay.gathering, stay.trip.crossing)
  tent = gathering.venue else panic("a gathering has a stay but no venue")
  way = if crossing.from == tent { "To" } else { "From {wording.place(crossing.from)} straight to" }
  CallRow {
    id: gathering.id,
    class: gathering.class,
    time: stay.call_by().map(clock.text) else "—",
    name: "{tent.label}: {gathering.name()}",
    move: if stay.role == :exposed {
      ""
    } else if crossing.from == crossing.to {
      "Stay in {wording.place(crossing.to)}"
    } else {
      "{way} {wording.place(crossing.to)}, {crossing.minutes()} min"
    },
    cuts_short: day.cut_short_by(stay).map(it => it.title).join(", "),
    trouble: stay.troubles(day.stays).map(wording.brief).join(", "),
  }
}

pub view Calls() {
  if weather.is_wet {
    <p>
      "The radar shows this rain at "
      <b id="seen-at">{clock.text(weather.rain.seen_at())}</b>
      ". Here's how long you can wait before giving up each tent."
    </p>
    <CallTable/>
  } else {
    <p>"There's no call to make in fair weather. Slide the rain to see each tent's."</p>
  }
}

pub view CallTable() {
  live rows = planner.day.calls().map(stay => row_for(stay, planner.day))
  live table = data_table.table(@rows, row => "{row.id}", columns, is_paged: false)

  <data_table.Table
    table={@table}
    label="Calls"
    class="calls"
    cards={false}
    empty="This rain misses every tent."
  >
    view cell(row, field) {
      if field == "time" {
        <b class="time" class.trouble={not row.trouble.is_empty()}>{row.time}</b>
      } else {
        <b class="tent" data-class={row.class}>{row.name}</b>
        if not row.move.is_empty() { <small>{row.move}</small> }
        if not row.cuts_short.is_empty() {
          <small class="cuts">"Cuts short: {row.cuts_short}"</small>
        }
        if not row.trouble.is_empty() { <small class="trouble">{row.trouble}</small> }
      }
    }
  </data_table.Table>
}

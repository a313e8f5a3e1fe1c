// The latest moment to make the call for each tent.
import fields
import extra/data_table
import ../rules/classes { Class }
import ../rules/clock
import ../rules/day { Day }
import ../rules/stay { Stay }
import ../state/planner
import ../state/weather
import ../wording { Call }

pub data CallRow { id: Int, class: Class, time: Text, name: Text, call: Call }

pub CallRow is fields.Fields

const columns = [
  data_table.column("time", "Call by", sortable: false, width: 84),
  data_table.column("name", "Tent", sortable: false, cell_class: "wrap"),
]

fn row_for(stay: Stay, day: Day) -> CallRow {
  gathering = stay.gathering
  tent = gathering.venue else panic("a gathering has a stay but no venue")
  CallRow {
    id: gathering.id,
    class: gathering.class,
    time: stay.call_by().map(clock.text) else "—",
    name: "{tent.label}: {gathering.name()}",
    call: wording.call(stay, day),
  }
}

pub view Calls() {
  if weather.is_wet {
    <p>
      "The radar shows this rain at "
      <b id="seen-at">{clock.text(weather.rain.seen_at())}</b>
      ". Here's how long you can wait before giving up each tent."
    </p>
    <CallTable/>
  } else {
    <p>"There's no call to make in fair weather. Slide the rain to see each tent's."</p>
  }
}

pub view CallTable() {
  live rows = planner.day.calls().map(stay => row_for(stay, planner.day))
  live table = data_table.table(@rows, row => "{row.id}", columns, is_paged: false)

  <data_table.Table
    table={@table}
    label="Calls"
    class="calls"
    cards={false}
    empty="This rain misses every tent."
  >
    view cell(row, field) {
      if field == "time" {
        <b class="time" class.trouble={not row.call.trouble.is_empty()}>{row.time}</b>
      } else {
        <b class="tent" data-class={row.class}>{row.name}</b>
        <CallDetails call={row.call}/>
      }
    }
  </data_table.Table>
}

pub view CallDetails(call: Call) {
  if not call.move.is_empty() { <small>{call.move}</small> }
  if not call.cuts_short.is_empty() { <small class="cuts">"Cuts short: {call.cuts_short}"</small> }
  if not call.shared_with.is_empty() { <small>"Shared with the {call.shared_with}"</small> }
  if not call.trouble.is_empty() { <small class="trouble">{call.trouble}</small> }
}

// Each class's numbers, which decide how fast it can move.
import fields
import extra/data_table
import widgets/toasts
import ../rules/classes { Carts, Class, Headcount, Pace, Party, Riders }
import ../rules/travel
import ../state/planner

pub data PartyRow { class: Class }
pub PartyRow is fields.Fields

const columns = [
  data_table.column("class", "Class", sortable: false, width: 52),
  data_table.column("headcount", "People", has_data: false),
  data_table.column("pace", "Pace", has_data: false),
  data_table.column("riders", "Riders", has_data: false),
  data_table.column("carts", "Carts", has_data: false),
]

pub view Parties() {
  live table =
    data_table.table(Class.all.map(class => PartyRow { class }), row => row.class.name, columns)

  <data_table.Table table={@table} label="Classes" class="parties" cards={false}>
    view cell(row, field) { <PartyField class={row.class} field={field}/> }
  </data_table.Table>
  <p><b>"Pace"</b> " is meters a minute on foot. A brisk walk is about 85."</p>
  <p><b>"Riders"</b> " need a cart. If a class has any, all of it keeps off the stairs."</p>
  <p>
    <b>"Carts"</b> " seat {travel.cart_seats}, and go back and forth until every rider is across."
  </p>
}

view PartyField(class: Class, field: Str) {
  live party = planner.plan.party(class)

  fn set_headcount(entry: Int) {
    headcount = Headcount.of(entry) else return refuse("A class has from 1 to 500 people.")
    set_people(headcount, @party.riders)
  }

  fn set_pace(entry: Int) {
    pace = Pace.of(entry) else return refuse("A pace is from 20 to 120 meters a minute.")
    planner.set_party(class, Party { ..@party, pace })
  }

  fn set_riders(entry: Int) {
    riders = Riders.of(entry)
      else return refuse("A class has from 0 to 500 riders, and no more than its people.")
    set_people(@party.headcount, riders)
  }

  fn set_carts(entry: Int) {
    carts = Carts.of(entry) else return refuse("A class has from 1 to 12 carts.")
    planner.set_party(class, Party { ..@party, carts })
  }

  fn set_people(headcount: Headcount, riders: Riders) {
    if riders > headcount {
      return refuse("The {class.label()} can't have more riders than people.")
    }

    planner.set_party(class, Party { ..@party, headcount, riders })
  }

  name = class.label()

  // The fields hold plain Ints, since one of a narrower type would only say "This isn't valid".
  match field {
    "headcount" => <input
      inputmode="numeric"
      aria-label="People in the {name}"
      value={Int(@party.headcount)}
      on.change={set_headcount(value)}
    />
    "pace" => <input
      inputmode="numeric"
      aria-label="Pace of the {name}"
      value={Int(@party.pace)}
      on.change={set_pace(value)}
    />
    "riders" => <input
      inputmode="numeric"
      aria-label="Riders in the {name}"
      value={Int(@party.riders)}
      on.change={set_riders(value)}
    />
    "carts" => <input
      inputmode="numeric"
      aria-label="Carts for the {name}"
      value={Int(@party.carts)}
      on.change={set_carts(value)}
    />
    else => <span class="tag" data-class={class}>{name}</span>
  }
}

fn refuse(reason: Str) { toasts.show(reason, kind: :warning) }

// One outdoor gathering's calls, with a row for each span of the starts that rain on it.
import fields
import extra/data_table
import ../rules/clock { Minute }
import ../rules/spans { Span }
import ../state/weather
import ../survey { Tent }
import ../wording { Call }
import ./calls { CallDetails }

pub data SpanRow { first: Minute, starts: Text, time: Text, call: Call }
pub SpanRow is fields.Fields

const columns = [
  data_table.column("starts", "Rain starts", sortable: false, width: 142),
  data_table.column("time", "Call by", sortable: false, cell_class: "wrap"),
]

fn row_for(span: Span<Call>) -> SpanRow {
  time = span.times.first()?.text() else "—"
  SpanRow { first: span.first, starts: span.label(), time, call: span.words }
}

pub view TentCalls(tent: Tent, can_choose: Bool = false) {
  live table =
    data_table.table(tent.rows.map(row_for), row => "{row.first}", columns, is_paged: false)

  gathering = tent.gathering
  lawn = gathering.venue else panic("an outdoor gathering has no venue")

  <article class="tent-calls" data-id={gathering.id}>
    <h3 data-class={gathering.class}>
      <span>{gathering.name()}</span>
      <small>" {lawn.label}, {clock.span_text(gathering.start, gathering.end)}"</small>
    </h3>
    <data_table.Table table={@table} label="Calls for the {gathering.name()}" cards={false}>
      view cell(row, field) {
        if field == "time" {
          <div class="said">
            <b class.trouble={not row.call.trouble.is_empty()}>{row.time}</b>
            <div><CallDetails call={row.call}/></div>
          </div>
        } else if can_choose {
          <button class="plain row-link" on.click={weather.jump_to(row.first)}>{row.starts}</button>
        } else {
          {row.starts}
        }
      }
    </data_table.Table>
  </article>
}

// What's printed: the calls for the officer, and a sheet for each class's drivers.
import icons { Icon }
import widgets/dialog
import ../panel/any_rain { OtherTroubles, Strandings }
import ../panel/calls { CallTable }
import ../panel/tent_calls { TentCalls }
import ../rules/clock
import ../rules/day { Day }
import ../rules/plan { Gathering }
import ../state/planner
import ../state/weather
import ../survey
import ./blocks { BlockSheet }
import ./crew { CrewSheet }
import ./legend { Legend, RadarNote }

pub view Sheets(opens_on_any_rain: Bool, on.close) {
  var is_any_rain = opens_on_any_rain

  live heading = if @is_any_rain {
    "Any rain"
  } else if weather.is_wet {
    "Rain at {clock.text(weather.rain.start)}"
  } else {
    "Fair weather"
  }

  <dialog.Dialog class="sheets" aria-label="Drivers' sheets" on.close={on.close()}>
    <header>
      <h2>"Reunion Saturday: {@heading}"</h2>
      <div class="segmented" role="group" aria-label="Print for">
        <button aria-pressed={not @is_any_rain} on.click={@is_any_rain = false}>
          "This weather"
        </button>
        <button aria-pressed={@is_any_rain} on.click={@is_any_rain = true}>"Any rain"</button>
      </div>
      <button on.click={on.close()}>"Close"</button>
      <button class="primary" autofocus on.click={Window.print()}>
        <Icon name={icons.printer}/>"Print"
      </button>
    </header>
    if @is_any_rain { <ForAnyRain/> } else { <ForThisWeather heading={@heading}/> }
  </dialog.Dialog>
}

view ForThisWeather(heading: Str) {
  live busy = planner.day.itineraries.filter(it => not it.trips.is_empty())
  live troubled = planner.plan.gatherings.filter(it => planner.day.has_trouble(it.id))

  <RadarNote rain={weather.forecast}/>
  <LooseEnds trouble_label="Still in trouble" troubled={@troubled}/>
  if weather.is_wet { <CallTable/> }
  <WithoutDrivers day={planner.day}/>
  for itinerary in @busy.filter(it => it.party.riders > 0) key itinerary.class {
    <CrewSheet itinerary={itinerary} day={planner.day} rain={weather.forecast} heading={heading}/>
  }
}

view ForAnyRain() {
  live troubled = survey.ever_in_trouble(planner.plan, weather.warning)
  live tents = survey.tents(planner.plan, weather.warning)
  live crews = survey.crews(planner.plan, weather.warning)

  <Legend warning={weather.warning}/>
  <LooseEnds trouble_label="In trouble for some start of the rain" troubled={@troubled}/>
  <div>
    <Strandings/>
    <OtherTroubles/>
    for tent in @tents key tent.gathering.id { <TentCalls tent={tent}/> }
  </div>
  <WithoutDrivers day={Day(planner.plan)}/>
  for sheet in @crews { <BlockSheet sheet={sheet} warning={weather.warning}/> }
}

view LooseEnds(trouble_label: Str, troubled: List<Gathering>) {
  unplaced = planner.plan.gatherings.filter(it => it.venue is none).map(it => it.name())

  if not troubled.is_empty() {
    <p class="alert warning">"{trouble_label}: {troubled.map(it => it.name()).join(", ")}."</p>
  }
  if not unplaced.is_empty() {
    <p class="alert warning">"Not placed, and so left out: {unplaced.join(", ")}."</p>
  }
}

view WithoutDrivers(day: Day) {
  busy = day.itineraries.filter(it => not it.trips.is_empty())
  on_foot = busy.filter(it => it.party.riders == 0).map(it => it.class.label())

  if not on_foot.is_empty() {
    <p>"All on foot, with no drivers needed: {on_foot.join(", ")}."</p>
  }
  if busy.is_empty() { <p>"There are no moves until a gathering is on the map."</p> }
}

// What's printed: a page of calls for the officer, and a page for each class's drivers.
import icons { Icon }
import widgets/dialog
import ../panel/calls { CallTable }
import ../rules/clock
import ../state/planner
import ../state/weather
import ./crew { CrewSheet }

pub view Sheets(on.close) {
  live busy = planner.day.itineraries.filter(it => not it.trips.is_empty())
  live on_foot = @busy.filter(it => it.party.riders == 0).map(it => it.class.label())
  live heading = if weather.is_wet {
    "Rain at {clock.text(weather.rain.start)}"
  } else {
    "Fair weather"
  }

  <dialog.Dialog class="sheets" aria-label="Drivers' sheets" on.close={on.close()}>
    <header>
      <h2>"Reunion Saturday: {@heading}"</h2>
      <button on.click={on.close()}>"Close"</button>
      <button class="primary" autofocus on.click={Window.print()}>
        <Icon name={icons.printer}/>"Print"
      </button>
    </header>
    <LooseEnds/>
    if weather.is_wet { <CallTable/> }
    if not @on_foot.is_empty() {
      <p>"All on foot, with no drivers needed: {@on_foot.join(", ")}."</p>
    }
    if @busy.is_empty() { <p>"There are no moves until a gathering is on the map."</p> }
    for itinerary in @busy.filter(it => it.party.riders > 0) key itinerary.class {
      <CrewSheet itinerary={itinerary} day={planner.day} heading={@heading}/>
    }
  </dialog.Dialog>
}

view LooseEnds() {
  gatherings = planner.plan.gatherings
  troubled =
    gatherings.filter(it => not planner.day.troubles(it.id).is_empty()).map(it => it.name())
  unplaced = gatherings.filter(it => it.venue is none).map(it => it.name())

  if not troubled.is_empty() {
    <p class="alert warning">"Still in trouble: {troubled.join(", ")}."</p>
  }
  if not unplaced.is_empty() {
    <p class="alert warning">"Not placed, and so left out: {unplaced.join(", ")}."</p>
  }
}

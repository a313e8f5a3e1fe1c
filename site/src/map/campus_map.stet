import extra/zoomable { Zoomable }
import ../rules/campus { Place }
import ../rules/clock
import ../rules/itinerary
import ../state/planner
import ../state/weather
import ./crowds { Processions, Trails }
import ./layout
import ./places { Site }
import ./scenery { Scenery }

pub view CampusMap() {
  <section id="campus" class="campus" aria-label="Campus">
    <Zoomable label="Campus map" fills={true} most={4.0}>
      <svg
        id="map"
        viewBox="0 0 {layout.width} {layout.height}"
        role="group"
        aria-label="Alder College"
      >
        <Scenery/>
        <Trails/>
        for place in Place.all { <Site place={place}/> }
        <Processions/>
      </svg>
    </Zoomable>
    <div class="rainfall" class.falling={weather.is_raining}></div>
    <RollCall/>
  </section>
}

view RollCall() {
  roll = itinerary.roll_call(planner.day.itineraries, weather.time)

  <p class="roll-call">
    <b>{clock.text(weather.time)}</b>
    <span>"{roll.indoors} indoors"</span>
    <span class.wet={weather.is_raining and roll.outdoors > 0}>"{roll.outdoors} on lawns"</span>
    <span>"{roll.traveling} on the move"</span>
    <small class="wide-only">"A dot is {crowds.people_a_dot} people."</small>
  </p>
}

import extra/zoomable { Zoomable }
import ../rules/campus { Place }
import ./layout
import ./places { Site }
import ./scenery { Scenery }

pub view CampusMap() {
  <section class="campus" aria-label="Campus">
    <Zoomable label="Campus map" fills={true} most={4.0}>
      <svg
        id="map"
        viewBox="0 0 {layout.width} {layout.height}"
        role="group"
        aria-label="Alder College"
      >
        <Scenery/>
        for place in Place.all { <Site place={place}/> }
      </svg>
    </Zoomable>
  </section>
}

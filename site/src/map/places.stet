// Each lawn, hall and house.
import ../rules/campus { Place }
import ../rules/clock
import ../rules/stay { Stay }
import ../state/dragging
import ../state/planner
import ../state/weather
import ./crowds { Residents, Seats }
import ./layout { Footprint }
import ./pins { Pins, Prospect }

pub view Site(place: Place) {
  live present = planner.day.itineraries.filter(it => it.whereabouts(weather.time) == :at(place))
  live is_troubled =
    planner.day.stays.any(it => it.place() == place and planner.day.is_troubled(it))

  box = layout.footprint(place)

  <g
    id="place-{place.name}"
    class="site"
    class.lit={not @present.is_empty()}
    class.troubled={@is_troubled}
    class.target={dragging.target == place}
    data-kind={place.kind}
    transform="translate({box.x} {box.y})"
  >
    <path class="roof" d={roof(place, box)}/>
    <rect
      class="floor"
      width={box.width}
      height={box.height}
      rx={if place.kind == :lawn { 16 } else { 3 }}
    />
    if place.kind == :house {
      <text class="house-name" x={box.width / 2} y="21">{place.label}</text>
      <Residents place={place} present={@present}/>
    } else {
      <text class="name" x="11" y="23">{place.label}</text>
      <Seats place={place} present={@present}/>
      <Pins place={place}/>
      <Prospect place={place}/>
      for level, stay in planner.day.flags(place, weather.time) key level {
        <CallFlag lawn={place} stay={stay} level={level}/>
      }
    }
  </g>
}

// `level` counts the flags that are below this one.
view CallFlag(lawn: Place, stay: Stay, level: Int) {
  <g
    class="call"
    class.hopeless={planner.day.strands(stay)}
    data-class={stay.gathering.class}
    transform="translate({layout.footprint(lawn).width / 2} {-4 - level * 23})"
  >
    <rect x="-64" y="-11" width="128" height="21" rx="5"/>
    <text y="4.5">
      "{stay.gathering.class.label()}: "
      if stay.call_by() is some(time) { "call by {clock.short_text(time)}" } else { "stranded" }
    </text>
  </g>
}

// The outline of what stands above a place's floor.
fn roof(place: Place, box: Footprint) -> Text {
  (right, middle) = (box.width, box.width / 2)
  gable = "M-5 0 L{middle} -17 L{right + 5} 0Z"
  match place {
    :gym => "M0 0 Q{middle} -38 {right} 0Z"
    :library => "M-4 0 v-7 H{middle - 26} a26 22 0 0 1 52 0 H{right + 4} v7Z"
    :chapel => "M-5 0 L{middle - 9} -15 v-9 l9 -20 l9 20 v9 L{right + 5} 0Z"
    :playhouse => "M0 0 v-7 h24 v-7 h24 v-7 H{right - 48} v7 h24 v7 h24 v7Z"
    else => if place.kind == :lawn { tent(right) } else { gable }
  }
}

// A marquee on two poles, each with a pennant.
fn tent(width: Int) -> Text {
  (left, right) = (width / 3, width - width / 3)
  pennant = "v-11 l10 3 l-10 3 v5"
  "M14 0 Q{left - 14} -4 {left} -26 {pennant} Q{width / 2} -12 {right} -26 {pennant} Q{right + 14} -4 {width - 14} 0Z"
}

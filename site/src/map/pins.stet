// The pins that stand for gatherings and their shelters, and what shows while one is carried.
import icons { Icon }
import ../rules/campus { Place }
import ../rules/clock
import ../rules/plan { Gathering }
import ../state/dragging { Part, Pin }
import ../state/editing
import ../state/planner
import ../wording
import ./layout

const pin_width = 42

// A shelter that hasn't been chosen waits on the lawn, beside its gathering.
fn parts_at(place: Place, gathering: Gathering) -> List<(Gathering, Part)> {
  var parts = List<(Gathering, Part)>()
  venue = gathering.venue else return parts
  shelter: Place = gathering.shelter else venue
  if venue == place { parts.push((gathering, :venue)) }
  if gathering.is_outdoors() and shelter == place { parts.push((gathering, :shelter)) }
  parts
}

pub view Pins(place: Place) {
  live parts = planner.plan.gatherings.sorted_by(it => it.start).flat_map(it => parts_at(place, it))

  // Pins overlap when there are too many for the row.
  room = layout.footprint(place).width - 16 - pin_width
  spacing = min(pin_width + 3, room / max(@parts.size - 1, 1))

  for i, (gathering, part) in @parts key (gathering.id, part) {
    <g transform="translate({8 + i * spacing} 76)"><Marker gathering={gathering} part={part}/></g>
  }
}

view Marker(gathering: Gathering, part: Part) {
  live is_troubled = planner.day.stays.any(
    it => it.gathering.id == gathering.id
      and (it.role == :planned) == (part == :venue)
      and planner.day.is_troubled(it)
  )

  pin = Pin { id: gathering.id, part }
  is_missing = part == :shelter and gathering.shelter is none
  name = if part == :venue {
    "Venue of {gathering.name()}"
  } else {
    "Shelter for {gathering.name()}"
  }

  hours = clock.span_text(gathering.start, gathering.end)

  <g
    class="pin"
    class.missing={is_missing}
    class.troubled={@is_troubled}
    class.lifted={dragging.pin == pin}
    data-part={part}
    data-class={gathering.class}
    data-tip={if is_missing { "{name}: drag it to a hall" } else { "{name}, {hours}" }}
    role="button"
    tabindex="0"
    aria-label={name}
    on.pointerdown={dragging.press(pin, event)}
    on.pointermove={dragging.move(event)}
    on.click={editing.click(gathering.id, event)}
    on.keydown.enter.prevent={editing.open(gathering.id)}
    on.keydown.space.prevent={editing.open(gathering.id)}
  >
    <rect width={pin_width} height="25" rx="12.5"/>
    if part == :venue {
      <text x="21" y="17.5">{gathering.class.label()}</text>
    } else {
      <path d="M6 12.5 a6 6 0 0 1 12 0Z M12 12.5 v5 a1.6 1.6 0 0 1 -3.2 0"/>
      <text x="28.5" y="17.5">
        if is_missing { "?" } else { "{gathering.class.years}" }
      </text>
    }
  </g>
}

// While a pin is carried, each place that could take it says how that would turn out.
pub view Prospect(place: Place) {
  pin = dragging.pin else return
  verdict = planner.verdict(pin.id, pin.choice(place) else return) else return

  (lines, width) = (wording.verdict_lines(verdict), layout.footprint(place).width)

  <g class="prospect" class.works={verdict.works()} class.wordy={verdict.strands.size > 3}>
    <rect x="5" y="30" width={width - 10} height="42" rx="6"/>
    for i in 0..lines.size {
      <text x={width / 2} y={if lines.size == 1 { 56 } else { 47 + i * 18 }}>
        {lines[i]}
      </text>
    }
  </g>
}

// Follows the pointer, and says what letting go would do.
pub view Carried() {
  held = dragging.carried else return
  gathering = planner.plan.find(held.pin.id) else return
  is_shelter = held.pin.part == :shelter

  <div class="carried" data-class={gathering.class} style.left="{held.x}px" style.top="{held.y}px">
    <b>
      <Icon name={if is_shelter { icons.umbrella } else { icons.map_pin }}/>{gathering.name()}
    </b>
    <small>
      if held.over is some(place) and held.pin.choice(place) is not none {
        if is_shelter {
          "Shelter in {wording.place(place)}"
        } else {
          "Hold it at {wording.place(place)}"
        }
      } else {
        {dragging.hint(held.pin.part)}
      }
    </small>
    if is_shelter {
      <small>"Judged for rain at {clock.text(planner.trial_rain(gathering).start)}"</small>
    }
  </div>
}

// The pins that stand for gatherings and their shelters, and what shows while one is carried.
import icons { Icon }
import widgets/menus
import ../rules/campus { Place }
import ../rules/clock
import ../rules/plan { Gathering }
import ../state/dragging { Part, Pin }
import ../state/editing
import ../state/planner
import ../wording
import ./layout

const pin_width = 42
const pin_spacing = pin_width + 3

// The list of a place's extra pins lies over other places, where an unsteady click would drop one.
const list_slack = 16.0

// A shelter that hasn't been chosen waits on the lawn, beside its gathering.
fn parts_at(place: Place, gathering: Gathering) -> List<(Gathering, Part)> {
  var parts = List<(Gathering, Part)>()
  venue = gathering.venue else return parts
  shelter: Place = gathering.shelter else venue
  if venue == place { parts.push((gathering, :venue)) }
  if gathering.is_outdoors() and shelter == place { parts.push((gathering, :shelter)) }
  parts
}

pub view Pins(place: Place) {
  live parts = planner.plan.gatherings.sorted_by(it => it.start).flat_map(it => parts_at(place, it))

  room = layout.footprint(place).width - pin_width
  slots = (room - 8) / pin_spacing + 1
  left = min(8, (room - (slots - 1) * pin_spacing) / 2)

  // If there are too many for the row, its last slot leads to the rest.
  shown = if @parts.size <= slots { @parts.size } else { slots - 1 }

  for i, (gathering, part) in @parts[..shown] key (gathering.id, part) {
    <g transform="translate({left + i * pin_spacing} 76)">
      <Marker gathering={gathering} part={part}/>
    </g>
  }
  if shown < @parts.size {
    <foreignObject x={left + shown * pin_spacing} y="76" width={pin_width} height="25">
      <MorePins place={place} parts={@parts[shown..]}/>
    </foreignObject>
  }
}

view Marker(gathering: Gathering, part: Part) {
  name = label_of(gathering, part)
  hours = clock.span_text(gathering.start, gathering.end)

  <Face
    gathering={gathering}
    part={part}
    data-tip={
      if is_missing(gathering, part) { "{name}: drag it to a hall" } else { "{name}, {hours}" }
    }
    role="button"
    tabindex="0"
    aria-label={name}
    on.pointerdown={dragging.press(Pin { id: gathering.id, part }, event)}
    on.pointermove={dragging.move(event)}
    on.click={editing.click(gathering.id, event)}
    on.keydown.enter.prevent={editing.open(gathering.id)}
    on.keydown.space.prevent={editing.open(gathering.id)}
  />
}

view MorePins(place: Place, parts: [(Gathering, Part)]) {
  needs_a_look =
    parts.any(((gathering, part)) => is_troubled(gathering, part) or is_missing(gathering, part))

  // The map would take a press here as the start of a pan.
  <div class.dragging={dragging.pin is not none} on.pointerdown={event.stop_propagation()}>
    <menus.Popover
      class="plain more"
      class.troubled={needs_a_look}
      aria-label="+{parts.size} more at {wording.place(place)}"
      popup_label="More at {wording.place(place)}"
    >
      view label() { "+{parts.size}" }
      for (gathering, part) in parts key (gathering.id, part) {
        <ExtraPin gathering={gathering} part={part}/>
      }
    </menus.Popover>
  </div>
}

view ExtraPin(gathering: Gathering, part: Part) {
  <button
    class="plain extra-pin"
    aria-label={label_of(gathering, part)}
    on.pointerdown={dragging.press(Pin { id: gathering.id, part }, event, slack: list_slack)}
    on.pointermove={dragging.move(event)}
    on.pointerup={if dragging.was_dragged { menus.close_popover() }}
    on.keydown.escape={dragging.cancel()}
    on.click={
      menus.close_popover()
      editing.click(gathering.id, event)
    }
  >
    <svg width={pin_width} height="25"><Face gathering={gathering} part={part}/></svg>
    <span>{gathering.name()}</span>
    <small>{clock.span_text(gathering.start, gathering.end)}</small>
  </button>
}

fn label_of(gathering: Gathering, part: Part) -> Text {
  if part == :venue { "Venue of {gathering.name()}" } else { "Shelter for {gathering.name()}" }
}

fn is_missing(gathering: Gathering, part: Part) -> Bool {
  part == :shelter and gathering.shelter is none
}

fn is_troubled(gathering: Gathering, part: Part) -> Bool {
  planner.day.stays.any(
    it => it.gathering.id == gathering.id
      and it.meets_rain() == (part == :shelter)
      and planner.day.is_troubled(it)
  )
}

// How a pin looks, on the map or in a list.
view Face(gathering: Gathering, part: Part, ...g) {
  <g
    class="pin"
    class.missing={is_missing(gathering, part)}
    class.troubled={is_troubled(gathering, part)}
    class.lifted={dragging.pin == Pin { id: gathering.id, part }}
    data-part={part}
    data-class={gathering.class}
    ...
  >
    <rect width={pin_width} height="25" rx="12.5"/>
    if part == :venue {
      <text x="21" y="17.5">{gathering.class.label()}</text>
    } else {
      <path d="M6 12.5 a6 6 0 0 1 12 0Z M12 12.5 v5 a1.6 1.6 0 0 1 -3.2 0"/>
      <text x="28.5" y="17.5">
        if is_missing(gathering, part) { "?" } else { "{gathering.class.years}" }
      </text>
    }
  </g>
}

// While a pin is carried, each place that could take it says how that would turn out.
pub view Prospect(place: Place) {
  pin = dragging.pin else return
  verdict = planner.verdict(pin.id, pin.choice(place) else return) else return

  width = layout.footprint(place).width

  <g class="prospect" class.works={verdict is :works(_)}>
    <rect x="5" y="30" width={width - 10} height="42" rx="6"/>
    match verdict {
      :works(_) | :troubled(_) => <Lines lines={wording.verdict(verdict)} width={width}/>
      :strands(classes) => <Lines
        lines={wording.strands_lines(classes)}
        width={width}
        is_wordy={classes.size > 3}
      />
      // This has a gathering's name, of any width, so the browser has to wrap it.
      :delays(_, _) => <foreignObject x="8" y="30" width={width - 16} height="42">
        <div><p>{wording.verdict(verdict)[0]}</p></div>
      </foreignObject>
    }
  </g>
}

// A place has room for two lines, so any further troubles are left out.
view Lines(lines: List<Text>, width: Int, is_wordy: Bool = false) {
  for i in 0..min(lines.size, 2) {
    <text class.wordy={is_wordy} x={width / 2} y={if lines.size == 1 { 56 } else { 47 + i * 18 }}>
      {lines[i]}
    </text>
  }
}

// Follows the pointer, and says what letting go would do.
pub view Carried() {
  held = dragging.carried else return
  gathering = planner.plan.find(held.pin.id) else return
  is_shelter = held.pin.part == :shelter

  <div class="carried" data-class={gathering.class} style.left="{held.x}px" style.top="{held.y}px">
    <b>
      <Icon name={if is_shelter { icons.umbrella } else { icons.map_pin }}/>{gathering.name()}
    </b>
    <small>
      if held.over is some(place) and held.pin.choice(place) is not none {
        if is_shelter {
          "Shelter in {wording.place(place)}"
        } else {
          "Hold it at {wording.place(place)}"
        }
      } else {
        {dragging.hint(held.pin.part)}
      }
    </small>
    if is_shelter {
      <small>"Judged for rain at {clock.text(planner.trial_rain(gathering).start)}"</small>
    }
  </div>
}

// What's wrong in the weather that's being tried, and what's left to do.
import icons { Icon }
import ../rules/advice
import ../rules/clock
import ../rules/plan { Gathering }
import ../state/dragging { Part, Pin }
import ../state/editing
import ../state/planner
import ../state/weather
import ../wording
import ./other_rains { OtherRains }
import ./shelter_button { ShelterButton }

pub view Troubles() {
  live gatherings = planner.plan.gatherings.sorted_by(it => it.start)
  live troubled = @gatherings.filter(it => planner.day.has_trouble(it.id))

  <div class="troubles" tabindex="-1">
    for gathering in @troubled { <TroubleCard gathering={gathering}/> }
    <Tray
      title="Still to place"
      part={:venue}
      gatherings={@gatherings.filter(it => it.venue is none)}
    />
    <Tray
      title="Still without a shelter"
      part={:shelter}
      gatherings={@gatherings.filter(it => it.is_outdoors() and it.shelter is none)}
    />
    if @gatherings.is_empty() {
      <p>"The day is empty. Add a gathering, and then drag it onto the map."</p>
    } else {
      <p>
        "Drag a solid pin to move a gathering, or an umbrella to change its shelter. Click one to edit it."
      </p>
    }
  </div>
}

view TroubleCard(gathering: Gathering) {
  live stays = planner.day.stays.filter(it => it.gathering.id == gathering.id)

  <article>
    <h3>
      <span class="tag" data-class={gathering.class}>{gathering.class.label()}</span>
      <span>" {gathering.title} "</span>
      <small>{clock.span_text(gathering.start, gathering.end)}</small>
    </h3>
    <ul>
      for i, stay in @stays key i {
        for j, trouble in stay.troubles(planner.day.stays) key j {
          <li>{wording.sentence(trouble, stay, planner.day)}</li>
        }
      }
    </ul>
    if @stays.any(it => planner.day.strands(it)) { <Suggestion gathering={gathering}/> }
  </article>
}

view Suggestion(gathering: Gathering) {
  if advice.suggestion(planner.plan, gathering.id, weather.rain) is some(hall) {
    <ShelterButton gathering={gathering} hall={hall} described_by="other-rains-{gathering.id}"/>
    <OtherRains id={gathering.id} hall={hall}/>
  } else {
    halls = advice.workable_shelters(planner.plan, gathering.id, weather.rain)
      .map(it => wording.place(it))
    if halls.is_empty() {
      <p>"No other hall will do as things stand."</p>
    } else {
      <p>"It could shelter in {halls.join(" or ")}, but that would add to other trouble."</p>
    }
  }
}

view Tray(title: Str, part: Part, gatherings: List<Gathering>) {
  if gatherings.is_empty() { return }
  <section class="tray">
    <h4>{title}</h4>
    for gathering in gatherings {
      <button
        class="small"
        data-class={gathering.class}
        aria-label="{title}: {gathering.name()}"
        on.pointerdown={dragging.press(Pin { id: gathering.id, part }, event)}
        on.pointermove={dragging.move(event)}
        on.click={editing.click(gathering.id, event)}
      >
        <Icon name={icons.grip_vertical}/><span>{gathering.name()}</span>
      </button>
    }
  </section>
}

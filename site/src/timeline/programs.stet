// A row of the timeline for each class, with a bar for each of its gatherings.
import icons { Icon }
import ../rules/classes { Class }
import ../rules/plan { Gathering }
import ../state/dragging { Pin }
import ../state/editing
import ../state/planner
import ./scale

pub view Programs() {
  for class in Class.all {
    <p class="class" data-class={class}>
      <small>"{planner.plan.party(class).headcount.with_noun("person", "people")} "</small>
      <b>{class.label()}</b>
    </p>
    <div class="program" data-class={class}>
      for gathering in planner.plan.program(class) { <Bar gathering={gathering}/> }
    </div>
  }
}

view Bar(gathering: Gathering) {
  <button
    class="plain bar"
    class.unplaced={gathering.venue is none}
    class.troubled={planner.day.has_trouble(gathering.id)}
    aria-label={gathering.name()}
    style.left="{scale.position(gathering.start)}%"
    style.width="{scale.length(gathering.end - gathering.start)}%"
    on.pointerdown={dragging.press(Pin { id: gathering.id, part: :venue }, event)}
    on.pointermove={dragging.move(event)}
    on.click={editing.click(gathering.id, event)}
  >
    if gathering.is_outdoors() { <Icon name={icons.tent}/> }
    <span>{gathering.title}</span>
  </button>
}

// The form for one gathering. It does all that dragging does, so it's also the keyboard's way in.
import router
import unicode
import widgets/dialog
import ../rules/classes { Class }
import ../rules/clock { Minute }
import ../rules/plan { Gathering, Overlap }
import ../state/editing { Subject }
import ../state/planner
import ./choices { Choices, shelter_choices, venue_choices }

const outdated = "The plan was changed in another tab. Cancel, and open this again."
const blank = Gathering { id: 0, class: :fifth, title: "", start: 18 * 60, end: 20 * 60 }

pub view Editor(subject: Subject) {
  live original: Gathering? = if subject is :existing(gathering) { gathering } else { none }
  live untouched = @original else blank

  // The hours are kept apart from the draft, since they may be out of order as they're being
  // chosen.
  var draft = @untouched
  var start = @draft.start
  var end = @draft.end
  var problem: Text? = none

  live entered: Gathering? = if @start < @end {
    Gathering {
      ..@draft,
      id: @original?.id else planner.plan.unused_id(),
      title: unicode.trim(@draft.title),
      start: @start,
      end: @end,
    }
  } else {
    none
  }

  task guard_changes {
    run while @draft != @untouched or @start != @untouched.start or @end != @untouched.end

    await router.ask_before_leaving("Leave without saving this gathering?")
  }

  fn submit() {
    @problem = try_to_save(@entered, @original)
    if @problem is none { editing.close() }
  }

  fn delete(gathering: Gathering) {
    planner.remove(gathering) catch _ {
      @problem = outdated
      return
    }

    editing.close()
  }

  // Unlike a plain dialog, this isn't closed by a click outside it.
  <dialog.AlertDialog class="editor" aria-label="Gathering" on.close={editing.close()}>
    <form on.submit={submit()} on.input={@problem = none}>
      <h2>{@original?.name() else "A new gathering"}</h2>
      <div class="basics">
        <label>"Name" <input maxlength="40" autofocus value={edit @draft.title}/></label>
        <label>
          "Class"
          <select value={edit @draft.class}>
            for class in Class.all { <option value={class.name}>{class.label()}</option> }
          </select>
        </label>
        <TimeField label="Starts" time={edit @start}/>
        <TimeField label="Ends" time={edit @end}/>
      </div>
      <div class="sharing">
        <label>
          <input type="checkbox" aria-describedby="sharing-hint" checked={edit @draft.can_share}/>
          "Can share a hall"
        </label>
        <small id="sharing-hint">"With others that are ticked, if it seats them all."</small>
      </div>
      <Choices
        legend="In fair weather"
        choices={venue_choices}
        draft={edit @draft}
        entered={@entered}
      />
      if @draft.is_outdoors() {
        rain = planner.trial_rain(@entered else @draft)
        <Choices
          legend="Its shelter, judged for rain at {clock.text(rain.start)}"
          choices={shelter_choices}
          draft={edit @draft}
          entered={@entered}
        />
      }
      if @problem is some(problem) { <p class="alert warning" role="alert">{problem}</p> }
      <footer>
        if @original is some(original) {
          <button type="button" class="ghost danger" on.click={delete(original)}>"Delete"</button>
        }
        <button type="button" on.click={editing.close()}>"Cancel"</button>
        <button class="primary">"Save"</button>
      </footer>
    </form>
  </dialog.AlertDialog>
}

// Returns what's wrong, if the gathering couldn't be saved.
fn try_to_save(entered: Gathering?, original: Gathering?) -> Text? {
  gathering = entered else return "It has to end after it starts."
  if gathering.title.is_empty() { return "Give the gathering a name." }
  planner.put(gathering, replacing: original) catch refusal {
    return match refusal {
      Overlap(overlap) => "The {overlap.other.name()} is already on, {clock.span_text(overlap.other.start, overlap.other.end)}."
      planner.Outdated(_) => outdated
    }
  }

  none
}

view TimeField(label: Str, edit time: Minute) {
  <label>
    {label}
    <select value={edit @time}>
      for minute in clock.opening..=clock.closing by 15 {
        <option value="{minute}">{clock.text(minute)}</option>
      }
    </select>
  </label>
}

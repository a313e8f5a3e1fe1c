// A set of places to choose from, each with how it would turn out.
import icons { Icon }
import ../rules/campus { Place }
import ../rules/plan { Choice, Gathering }
import ../rules/verdicts { Verdict }
import ../state/planner
import ../wording

pub const venue_choices: List<Choice> =
  campus.venues.map(it => Choice.venue(it)) + [Choice.venue(none)]

pub const shelter_choices: List<Choice> =
  campus.halls.map(it => Choice.shelter(it)) + [Choice.shelter(none)]

// `entered` is the draft with its hours, if those make sense.
pub view Choices(legend: Str, choices: [Choice], edit draft: Gathering, entered: Gathering?) {
  <fieldset>
    <legend>{legend}</legend>
    for i, choice in choices key i {
      group = if choice is :venue(_) { "venue" } else { "shelter" }
      place = place_of(choice)
      name = place?.label else "Decide later"
      <label>
        <input
          type="radio"
          name="choice-{group}"
          aria-label="{name} ({group})"
          aria-describedby="verdict-{group}-{i}"
          checked={@draft.given(choice) == @draft}
          on.change={@draft = @draft.given(choice)}
        />
        <span>
          <b>
            {name}
            if place?.kind == :lawn { <Icon name={icons.tent}/> }
          </b>
          if judge(entered, choice) is some(verdict) {
            <small id="verdict-{group}-{i}" class.works={verdict is :works(_)}>
              {wording.verdict(verdict).join(", ")}
            </small>
          }
        </span>
      </label>
    }
  </fieldset>
}

fn place_of(choice: Choice) -> Place? {
  match choice {
    :venue(venue) => try venue
    :shelter(hall) => try hall
  }
}

// There's no verdict while the draft's hours overlap another of its class's gatherings.
fn judge(entered: Gathering?, choice: Choice) -> Verdict? {
  gathering = try entered
  var trial = copy planner.plan
  trial.put(gathering) catch _ { return none }
  verdicts.judge(trial, gathering.id, choice, planner.trial_rain(gathering))
}

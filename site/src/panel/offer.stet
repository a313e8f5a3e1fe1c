// The hall that would mend a gathering for every start of the rain.
import icons { Icon }
import ../rules/advice
import ../rules/plan { Gathering }
import ../state/planner
import ../wording

pub view Offer(gathering: Gathering) {
  <p id="offer-{gathering.id}" class="offer">
    if advice.safe_shelter(planner.plan, gathering, planner.warning) is some(hall) {
      <button class="small" on.click={planner.choose(gathering.id, :shelter(hall))}>
        <Icon name={icons.umbrella}/>
        "Shelter the {gathering.class.label()} in {wording.place(hall)}"
      </button>
    } else {
      "No hall is safe in every rain"
    }
  </p>
}

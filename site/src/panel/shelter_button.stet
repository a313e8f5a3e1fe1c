import icons { Icon }
import ../rules/campus { Hall }
import ../rules/plan { Gathering }
import ../state/planner
import ../wording

// Takes a suggestion or an offer.
pub view ShelterButton(gathering: Gathering, hall: Hall, described_by: HtmlName? = none) {
  // It can only choose a place, which leaves the rest of the plan alone.
  claim never uses Storage.set except [planner.choose]

  <button
    class="small"
    aria-describedby={described_by}
    on.click={planner.choose(gathering.id, :shelter(hall))}
  >
    <Icon name={icons.umbrella}/>"Shelter the {gathering.class.label()} in {wording.place(hall)}"
  </button>
}

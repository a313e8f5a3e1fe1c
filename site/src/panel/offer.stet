// The hall that would mend a gathering for every start of the rain.
import icons { Icon }
import worker
import ../rules/advice
import ../rules/campus { Hall }
import ../rules/plan { Gathering, Plan }
import ../rules/rain { Warning }
import ../state/planner
import ../wording

pub type Search = under_way | done(Hall?)

// Each hall takes hundreds of days to try, so that's done in a worker if one can be loaded.
pub fn search(plan: Plan, gathering: Gathering, warning: Warning) -> Search {
  found = await worker.run(() => Search.done(advice.offer(plan, gathering, warning)))
  found else :done(advice.offer(plan, gathering, warning))
}

pub view Offer(gathering: Gathering, found: Search) {
  // Taking an offer can only choose a place, which leaves the rest of the plan alone.
  claim never uses Storage.set except [planner.choose]

  <p id="offer-{gathering.id}" class="offer" aria-busy={found == :under_way}>
    match found {
      :under_way => "Looking for a safe hall…"
      :done(none) => "No hall is safe in every rain"
      :done(some(hall)) => <button
        class="small"
        on.click={planner.choose(gathering.id, :shelter(hall))}
      >
        <Icon name={icons.umbrella}/>
        "Shelter the {gathering.class.label()} in {wording.place(hall)}"
      </button>
    }
  </p>
}

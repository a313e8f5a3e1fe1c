// The hall that would mend a gathering for every start of the rain, and the search for it.
import ../rules/advice
import ../rules/campus { Hall }
import ../rules/plan { Gathering, Id }
import ../state/planner
import ../state/weather
import ../survey
import ./background
import ./shelter_button { ShelterButton }
import ./tent_calls { TentCalls }

type Search = under_way | done(Hall?)

// Each outdoor gathering's calls, with an offer under those that have trouble.
pub view TentsWithOffers() {
  live tents = survey.tents(planner.plan, weather.warning)
  var searches = Map<Id, Search>()

  task find_offers {
    restart on planner.plan, weather.warning

    // An offer only holds for the plan and the warning that it was found for.
    @searches = Map()
    (plan, warning) = (copy planner.plan, weather.warning)
    for gathering in @tents.filter(it => it.has_trouble()).map(it => it.gathering) {
      found = await background.run(() => Search.done(advice.offer(plan, gathering, warning)))
      @searches[gathering.id] = found
    }
  }

  for tent in @tents key tent.gathering.id {
    // This gets the focus when its offer is taken, so that the keyboard keeps its place.
    <div tabindex="-1">
      <TentCalls tent={tent} can_choose={true}/>
      if tent.has_trouble() {
        <Offer gathering={tent.gathering} found={@searches.get(tent.gathering.id) else :under_way}/>
      }
    </div>
  }
}

view Offer(gathering: Gathering, found: Search) {
  // Taking an offer can only choose a place, which leaves the rest of the plan alone.
  claim never uses Storage.set except [planner.choose]

  <p id="offer-{gathering.id}" class="offer" aria-busy={found == :under_way}>
    match found {
      :under_way => "Looking for a safe hall…"
      :done(none) => "No hall is safe in every rain"
      :done(some(hall)) => <ShelterButton gathering={gathering} hall={hall}/>
    }
  </p>
}

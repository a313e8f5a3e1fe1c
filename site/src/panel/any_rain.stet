// Every start of the rain at once. Nothing here depends on where the sliders are.
import ../rules/spans { Run }
import ../state/planner
import ../state/weather
import ../survey
import ./offer { TentsWithOffers }

pub view AnyRain() {
  has_tents = planner.plan.gatherings.any(it => it.is_outdoors())

  <div class="any-rain">
    <Strandings can_choose={true}/>
    <OtherTroubles can_choose={true}/>
    <p class="key">
      "Starts are checked every five minutes."
      if has_tents { " “Rain − 13” is 13 minutes before the rain starts." }
    </p>
    <TentsWithOffers/>
  </div>
}

pub view Strandings(can_choose: Bool = false) {
  live strandings = survey.strandings(planner.risks)

  if @strandings.is_empty() {
    <p class="all-clear">"Nobody is stranded, whenever it rains"</p>
  } else {
    <div class="strandings">
      <p>"Stranded, if the rain starts at these times"</p>
      <ul>
        for stranding in @strandings key stranding.subject {
          <li>
            <b class="tag" data-class={stranding.subject}>{stranding.subject.label()}</b>
            <Runs runs={stranding.runs} can_choose={can_choose}/>
          </li>
        }
      </ul>
    </div>
  }
}

pub view OtherTroubles(can_choose: Bool = false) {
  live others = survey.other_troubles(planner.plan, weather.warning)

  if @others.is_empty() { return }
  <div class="other-trouble">
    <p>"Other trouble"</p>
    <ul>
      for one in @others key one.subject.id {
        <li>
          <b>{one.subject.name()}</b>
          <Runs runs={one.runs} can_choose={can_choose}/>
        </li>
      }
    </ul>
  </div>
}

view Runs(runs: List<Run>, can_choose: Bool) {
  <div class="runs">
    for run in runs {
      if can_choose {
        <button class="run small" on.click={weather.jump_to(run.first)}>{run.label()}</button>
      } else {
        <span class="run">{run.label()}</span>
      }
    }
  </div>
}

// Every start of the rain at once. Nothing here depends on where the sliders are.
import ../rules/clock { Minute }
import ../state/planner
import ../state/weather
import ../survey

pub view AnyRain() {
  <div class="any-rain" tabindex="-1">
    <Strandings can_choose={true}/>
  </div>
}

pub view Strandings(can_choose: Bool = false) {
  live strandings = survey.strandings(planner.risks)

  if @strandings.is_empty() {
    <p class="all-clear">"Nobody is stranded, whenever it rains"</p>
  } else {
    <div class="strandings">
      <p>"Stranded, if the rain starts at these times"</p>
      <ul>
        for stranding in @strandings {
          <li>
            <b class="tag" data-class={stranding.class}>{stranding.class.label()}</b>
            <div>
              for run in stranding.runs {
                if can_choose {
                  <button class="run small" on.click={try_rain(run.first)}>{run.label()}</button>
                } else {
                  <span class="run">{run.label()}</span>
                }
              }
            </div>
          </li>
        }
      </ul>
    </div>
  }
}

// This does what sliding the rain there and letting go would.
fn try_rain(start: Minute) {
  weather.slide_rain(start)
  weather.let_rain_fall()
}

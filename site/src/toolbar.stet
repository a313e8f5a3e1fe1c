import icons { Icon }
import widgets/dialog
import widgets/menus
import ./rules/plan { Plan }
import ./state/editing
import ./state/planner
import ./state/weather

pub view Toolbar(on.print) {
  <header>
    <h1><Icon name={icons.umbrella}/>"Reunion Rain Plan"</h1>
    <WeatherControls/>
    <div class="tools">
      <button
        class="ghost icon"
        aria-label="Undo"
        data-tip="Undo"
        disabled={not planner.can_undo}
        on.click={planner.undo()}
      >
        <Icon name={icons.undo_2}/>
      </button>
      <button
        class="ghost icon"
        aria-label="Redo"
        data-tip="Redo"
        disabled={not planner.can_redo}
        on.click={planner.redo()}
      >
        <Icon name={icons.redo_2}/>
      </button>
      <menus.Menu class="ghost">
        view label() { "Start over" }
        <menus.MenuItem on.click={ask_to_clear()}>"With no gatherings"</menus.MenuItem>
        <menus.MenuItem on.click={ask_to_restore()}>"With the sample Saturday"</menus.MenuItem>
      </menus.Menu>
      <button on.click={editing.add()}><Icon name={icons.plus}/>"Add a gathering"</button>
      <button class="primary" on.click={on.print()}>
        <Icon name={icons.printer}/>"Print the moves"
      </button>
    </div>
  </header>
}

action ask_to_clear() {
  skip if running

  shown = copy planner.plan
  detail = "This replaces your {count_of(shown)} with an empty day. The classes keep their numbers."
  if await dialog.confirm(
    "Start over with no gatherings?",
    detail,
    accept: "Replace the plan",
    is_destructive: true,
  ) {
    planner.clear_gatherings(shown)
  }
}

action ask_to_restore() {
  skip if running

  shown = copy planner.plan
  detail = "This replaces your {count_of(shown)}, and the classes' numbers, with the sample's."
  if await dialog.confirm(
    "Start over with the sample Saturday?",
    detail,
    accept: "Replace the plan",
    is_destructive: true,
  ) {
    planner.restore_sample(shown)
  }
}

fn count_of(shown: Plan) -> Text { shown.gatherings.size.with_noun("gathering", "gatherings") }

view WeatherControls() {
  // Like the rain's slider, these can't alter the plan.
  claim never uses Storage except [weather.set_warning]

  <div class="segmented" role="group" aria-label="Weather">
    <button aria-pressed={not weather.is_wet} on.click={weather.set_wet(false)}>
      <Icon name={icons.sun}/>"Fair"
    </button>
    <button aria-pressed={weather.is_wet} on.click={weather.set_wet(true)}>
      <Icon name={icons.cloud_rain}/>"Rain"
    </button>
  </div>
  <label>
    "Radar warning"
    <select value={weather.warning} on.change={weather.set_warning(value)}>
      for minutes in weather.warnings { <option value="{minutes}">"{minutes} min"</option> }
    </select>
  </label>
}

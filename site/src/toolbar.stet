import icons { Icon }
import ./rules/rain { Warning }
import ./state/weather

const warnings: List<Warning> = [10, 15, 20, 30, 45, 60, 90]

pub view Toolbar() {
  <header>
    <h1><Icon name={icons.umbrella}/>"Reunion Rain Plan"</h1>
    <div class="segmented" role="group" aria-label="Weather">
      <button aria-pressed={not weather.is_wet} on.click={weather.set_wet(false)}>
        <Icon name={icons.sun}/>"Fair"
      </button>
      <button aria-pressed={weather.is_wet} on.click={weather.set_wet(true)}>
        <Icon name={icons.cloud_rain}/>"Rain"
      </button>
    </div>
    <label>
      "Radar warning"
      <select value={weather.rain.warning} on.change={weather.set_warning(value)}>
        for minutes in warnings { <option value="{minutes}">"{minutes} min"</option> }
      </select>
    </label>
  </header>
}

// The day from left to right, with one slider for the rain and one for the map's time.
import icons { Icon }
import ../rules/clock
import ../rules/starts
import ../state/planner
import ../state/weather
import ./programs { Programs }
import ./scale

pub view Timeline() {
  <section class="timeline" class.dry={not weather.is_wet} aria-label="The day">
    <RainSlider/>
    <RiskStrip/>
    <Programs/>
    <TimeSlider/>
    <div class="overlay" aria-hidden="true">
      if weather.is_wet {
        <div class="shower" style.left="{scale.position(weather.rain.start)}%"></div>
      }
      <div class="now" style.left="{scale.position(weather.time)}%"></div>
    </div>
  </section>
}

view RainSlider() {
  // The plan lives in storage, so sliding the rain can't alter it.
  claim never uses Storage

  start = weather.rain.start

  <p class="caption">
    if weather.is_wet { "Rain at " <b>{clock.text(start)}</b> } else { "Slide for rain" }
  </p>
  <div class="slider rain">
    <input
      type="range"
      aria-label="Rain starts"
      aria-valuetext={clock.text(start)}
      min={clock.opening}
      max={clock.closing}
      step={starts.rain_step}
      value={start}
      on.input={weather.slide_rain(value)}
      on.change={weather.let_rain_fall()}
    />
    <span class="thumb" style.left="{scale.position(start)}%">
      <Icon name={icons.chevron_left}/>
      <Icon name={icons.cloud_rain}/>
      <Icon name={icons.chevron_right}/>
    </span>
  </div>
}

// Each bar's height is the number of classes that rain starting then would strand.
view RiskStrip() {
  worst = planner.risks.map(risk => risk.stranded.size).max() else 0

  <p class="caption small">"Stranded, by rain's start"</p>
  <div class="risks">
    for risk in planner.risks {
      if risk.stranded.is_empty() { continue }
      <i
        style.left="{scale.position(risk.start)}%"
        style.height="{risk.stranded.size * 100 / max(worst, 3)}%"
        data-tip="Rain at {clock.text(risk.start)} strands {risk.stranded.map(it => it.label()).join(", ")}"
      ></i>
    }
    if worst == 0 { <p>"Nobody is stranded, wherever you slide the rain."</p> }
  </div>
}

view TimeSlider() {
  <p class="caption">
    <button
      class="icon small"
      aria-label={if weather.is_playing { "Pause" } else { "Play the day" }}
      on.click={weather.play_or_pause()}
    >
      <Icon name={if weather.is_playing { icons.pause } else { icons.play }}/>
    </button>
    <span>"Map at " <b id="map-time">{clock.text(weather.time)}</b></span>
  </p>
  <div class="slider hours">
    <input
      type="range"
      aria-label="Map time"
      aria-valuetext={clock.text(weather.time)}
      min={clock.opening}
      max={clock.closing}
      value={weather.time}
      on.input={weather.show(value)}
    />
    for hour in clock.opening / 60..=clock.closing / 60 {
      <small style.left="{scale.position(hour * 60)}%">{clock.hour_text(hour * 60)}</small>
    }
    <span class="thumb" style.left="{scale.position(weather.time)}%"></span>
  </div>
}

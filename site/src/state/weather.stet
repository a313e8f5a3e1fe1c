// The weather that's being tried, and the moment that the map shows. Nothing here can reach the
// plan, and only the radar's warning is saved.
import storage
import widgets/toasts
import ../rules/clock { Minute }
import ../rules/rain { Rain, Warning }

// The map's clock runs this many minutes in a second.
const day_speed = 10.0
const move_speed = 4.0

// While the rain slides, the map stays this many minutes ahead of it, when the paths are busiest.
const lead = 5

pub const warnings: List<Warning> = [10, 15, 20, 30, 45, 60, 90]
const usual_warning = 30

pub var is_wet = true
var rain_start: Minute = 16 * 60

// What reads this, and not `rain`, isn't worked out again as the rain slides.
pub var warning = saved_warning()

// Another tab may choose a warning, and the latest comes back a moment after a crash.
live outside_changes = storage.watch("warning", on.outside_change: @warning = saved_warning())

pub live rain = Rain { start: @rain_start, warning: @warning }

// The map's time has fractions of a minute, so that people move smoothly.
pub var exact_time = F64(16 * 60 - lead)

pub live time = @exact_time.floor().to_int_clamped(clock.opening, clock.closing)
pub live forecast: Rain? = if @is_wet { @rain } else { none }
pub live is_raining = @is_wet and @rain.start <= @time
pub live is_playing = play.running

pub fn set_wet(is_wet: Bool) { @is_wet = is_wet }

// This doesn't use a storage slot, since no claim can say which key that writes to.
pub fn set_warning(minutes: Warning) {
  // It saves nothing else, so choosing a warning never alters the plan.
  claim never uses Storage except [Storage.set]
  claim before Storage.set(_, key, _) { key == "warning" }

  @warning = minutes

  // This area outlasts a browser that's killed.
  if not Storage.set(:unsent, "warning", "{minutes}") {
    toasts.show("The radar warning couldn't be saved, so check it after a reload.", kind: :warning)
  }
}

// A number that the toolbar couldn't show counts as unreadable.
fn saved_warning() -> Warning {
  saved = Storage.get(:unsent, "warning")
  warnings.first_where(it => saved == "{it}") else usual_warning
}

pub fn slide_rain(start: Minute) {
  @is_wet = true
  @rain_start = start
  show(start - lead)
}

// Runs on to the first drops, so that the rooms fill.
pub fn let_rain_fall() { play(@time, @rain.start, move_speed) }

// Does what sliding the rain there and letting go would.
pub fn jump_to(start: Minute) {
  claim never uses Storage

  slide_rain(start)
  let_rain_fall()
}

pub fn watch(from: Int, to: Int) { play(from, to, move_speed) }

pub fn show(minute: Int) {
  play.stop()
  @exact_time = F64(minute.clamp(clock.opening, clock.closing))
}

pub fn play_or_pause() {
  if play.running { return play.stop() }
  play(if @time == clock.closing { clock.opening } else { @time }, clock.closing, day_speed)
}

action play(from: Int, to: Int, speed: F64) {
  restart if running

  end = F64(to.clamp(clock.opening, clock.closing))
  @exact_time = F64(from.clamp(clock.opening, clock.closing))
  var last_frame = await Window.next_frame()
  while @exact_time < end {
    frame = await Window.next_frame()

    // A hidden tab gets no frames, and shouldn't leap ahead when it's shown again.
    seconds = min(frame - last_frame, 250.0) / 1000.0
    last_frame = frame
    @exact_time = min(@exact_time + seconds * speed, end)
  }
}

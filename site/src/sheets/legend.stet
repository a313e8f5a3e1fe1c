// What a sheet assumes, and how to read it. Each has this, since they're handed out separately.
import ../rules/rain { Rain, Warning }
import ../wording

// For one weather. The radar makes no difference if that's fair.
pub view RadarNote(rain: Rain?) {
  if rain is some(wet) { <p>{wording.assumption(wet.warning)}</p> }
}

// For any rain.
pub view Legend(warning: Warning) {
  <p class="legend">
    "{wording.assumption(warning)} "
    <b>"Round the rain's start down to five minutes,"</b>
    " so that 4:23 counts as 4:20. "
    "If a class's call would then come before the radar showed the rain, that class and its drivers use the next start. It may get up to 4 more minutes of rain. "
    "Rain before 9:00 AM counts as 9:00. “Rain” is that time, “Rain − 13” is 13 minutes before it, and “Rain + 8” is 8 minutes after."
  </p>
}

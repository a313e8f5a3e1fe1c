// How to read a sheet for any rain. Each sheet has this, since they're handed out separately.
import ../rules/rain { Warning }

pub view Legend(warning: Warning) {
  <p class="legend">
    "This sheet assumes a radar warning of {warning} minutes. "
    <b>"Round the rain's start down to five minutes,"</b>
    " so that 4:23 counts as 4:20. Rain before 9:00 AM counts as 9:00. “Rain” is that time, “Rain − 13” is 13 minutes before it, and “Rain + 8” is 8 minutes after."
  </p>
}

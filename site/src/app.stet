import widgets/dialog
import widgets/shortcuts
import widgets/toasts
import widgets/tooltips
import ./editor/editor { Editor }
import ./map/campus_map { CampusMap }
import ./map/pins { Carried }
import ./panel/panel { Panel, Topic }
import ./panel/parties { Parties }
import ./panel/shelter_button { ShelterButton }
import ./sheets/sheets { Sheets }
import ./state/dragging
import ./state/editing
import ./state/planner
import ./state/weather
import ./timeline/timeline { Timeline }
import ./toolbar { Toolbar }

// The plan lives in storage, and only these can change it. The last saves only the radar's warning.
claim never uses Storage.set except [
  Editor,
  Parties,
  ShelterButton,
  dragging.release,
  planner.clear_gatherings,
  planner.restore_sample,
  planner.undo,
  planner.redo,
  weather.set_warning,
]

// The whole plan is only replaced once the officer has said yes.
claim before planner.clear_gatherings(_) { dialog.confirm returned true }
claim before planner.restore_sample(_) { dialog.confirm returned true }

type Command = undo | redo | print | give_up

live commands = [
  shortcuts.Command { id: Command.undo, label: "Undo", keys: "mod+z" },
  shortcuts.Command { id: Command.redo, label: "Redo", keys: "mod+shift+z" },
  shortcuts.Command { id: Command.print, label: "Print the moves", keys: "mod+p" },
  shortcuts.Command { id: Command.give_up, label: "Give up a drag", keys: "escape" },
]

view Page() {
  var keys = shortcuts.Listener()
  var topic = Topic.trouble
  var shows_sheets = false

  fn run(command: Command) {
    // Undo may take away the pin that's being carried, so every command ends a drag.
    dragging.cancel()
    match command {
      :undo => planner.undo()
      :redo => planner.redo()
      :print => @shows_sheets = true
      :give_up => {}
    }
  }

  <div
    class="dark"
    on.pointerup={dragging.release(event)}
    on.pointercancel={dragging.cancel()}
    on.keydown={if @keys.press(event, @commands) is some(command) { run(command) }}
  >
    <main class="planner" class.covered={@shows_sheets}>
      <Toolbar on.print={@shows_sheets = true}/>
      <CampusMap/>
      <Timeline/>
      <Panel topic={edit @topic}/>
    </main>
    if editing.subject is some(subject) { <Editor subject={subject}/> }
    if @shows_sheets {
      <Sheets opens_on_any_rain={@topic == :any_rain} on.close={@shows_sheets = false}/>
    }
    <Carried/>
    <dialog.ConfirmDialog/>
    <toasts.ToastList/>
    <tooltips.Tooltips/>
  </div>
}

import widgets/toasts
import widgets/tooltips
import ./map/campus_map { CampusMap }
import ./map/pins { Carried }
import ./state/dragging
import ./timeline/timeline { Timeline }
import ./toolbar { Toolbar }

view Page() {
  <div
    class="dark"
    on.pointerup={dragging.release(event)}
    on.pointercancel={dragging.cancel()}
    on.keydown.escape={dragging.cancel()}
  >
    <main class="planner">
      <Toolbar/>
      <CampusMap/>
      <Timeline/>
    </main>
    <Carried/>
    <toasts.ToastList/>
    <tooltips.Tooltips/>
  </div>
}

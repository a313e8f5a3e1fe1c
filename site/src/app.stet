import widgets/tooltips
import ./map/campus_map { CampusMap }
import ./timeline/timeline { Timeline }
import ./toolbar { Toolbar }

view Page() {
  <div class="dark">
    <main class="planner">
      <Toolbar/>
      <CampusMap/>
      <Timeline/>
    </main>
    <tooltips.Tooltips/>
  </div>
}

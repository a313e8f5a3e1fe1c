import icons { Icon }
import ./map/campus_map { CampusMap }

view Page() {
  <main class="planner dark">
    <header>
      <h1><Icon name={icons.umbrella}/>"Reunion Rain Plan"</h1>
      <p class="wide-only">"Alder College, reunion Saturday"</p>
    </header>
    <CampusMap/>
  </main>
}

// The column beside the map.
import icons { Icon }
import widgets/tabs
import ../rules/clock
import ../state/planner
import ../state/weather
import ./any_rain { AnyRain }
import ./calls { Calls }
import ./parties { Parties }
import ./troubles { Troubles }

pub table Topic | label: Str {
  trouble       | "Trouble"
  calls         | "When to call"
  any_rain      | "Any rain"
  classes       | "Classes"
}

pub view Panel(edit topic: Topic) {
  <aside>
    if planner.is_unreadable {
      <p class="alert warning" role="alert">
        "The saved plan couldn't be read, so this is the sample."
      </p>
    }
    if weather.is_wet { <WetOutlook/> } else { <FairOutlook/> }
    <tabs.Tabs
      id="topics"
      class="topics"
      aria-label="Details"
      items={Topic.all}
      selected={@topic}
      on.select={@topic = value}
    >
      view label(item) { {item.label} }
    </tabs.Tabs>
    <tabs.Panel id="topics" class="details">
      match @topic {
        :trouble => <Troubles/>
        :calls => <Calls/>
        :any_rain => <AnyRain/>
        :classes => <Parties/>
      }
    </tabs.Panel>
  </aside>
}

view WetOutlook() {
  live stranded = planner.day.stranded()
  live people = @stranded.sum(class => Int(planner.plan.party(class).headcount))

  // These are the moves that have to be made as the rain arrives, and not later in the day.
  live rush = planner.day.stays
    .filter(it => it.role is :shelter(_) and it.trip.departs <= weather.rain.start)
    .map(it => it.trip)

  <header class.troubled={not @stranded.is_empty()}>
    <p>
      "If it rains at {clock.text(weather.rain.start)}"
      if @rush.map(it => it.departs).min() is some(first)
          and @rush.map(it => it.arrives).max() is some(last) {
        <button class="small" on.click={weather.watch(first - 3, last)}>
          <Icon name={icons.play}/>"Watch the move"
        </button>
      }
    </p>
    <h2 aria-live="polite">
      if @stranded.is_empty() {
        "Nobody is stranded"
      } else {
        "{@stranded.size.with_noun("class is", "classes are")} stranded"
      }
    </h2>
    <p id="stranded">
      for class in @stranded {
        <span class="tag" data-class={class}>{class.label()}</span>
      }
      <span>
        if @stranded.is_empty() {
          "Slide the rain to try another hour."
        } else {
          {@people.with_noun("person", "people")}
        }
      </span>
    </p>
  </header>
}

view FairOutlook() {
  troubled = planner.plan.gatherings.count(it => planner.day.has_trouble(it.id))
  outdoors = planner.plan.gatherings.count(it => it.is_outdoors())

  <header class.troubled={troubled > 0}>
    <p>"If it stays fair"</p>
    <h2 aria-live="polite">
      if troubled == 0 {
        "No trouble in sight"
      } else {
        "{troubled.with_noun("gathering", "gatherings")} in trouble"
      }
    </h2>
    <p>
      "{planner.plan.gatherings.size.with_noun("gathering", "gatherings")}, {outdoors} outdoors"
    </p>
  </header>
}

// The plan, which is saved in the browser, and how it plays out in the weather that's being tried.
import storage
import extra/undo { History }
import widgets/toasts
import ../rules/classes { Class, Party }
import ../rules/day { Day }
import ../rules/plan { Choice, Gathering, Id, Plan }
import ../rules/rain { Rain }
import ../rules/sample
import ../rules/verdicts { Verdict }
import ../survey
import ./weather

var history = History<Plan>.new(max_steps: 200)

// Earlier versions of the page kept the plan here. It's only read, and stands in until the first
// edit.
live inherited = storage.slot("plan", sample.saturday())

// This area outlasts a browser that's killed. Undo here mustn't erase what another tab has done.
live saved =
  storage.slot("plan", @inherited.value, area: :unsent, on.outside_change: @history.clear())

pub live plan = @saved.value
pub live is_unreadable = @saved.is_unreadable or (@saved.found is none and @inherited.is_unreadable)
pub live can_undo = @history.can_undo()
pub live can_redo = @history.can_redo()
pub live day = Day(@plan, weather.forecast)
pub live risks = survey.risks(@plan, weather.warning)

// The gathering that a form was opened on has since been changed or removed.
pub data Outdated {}

// `replacing` is the gathering as it was when its editing began, or none for a new one.
pub fn put(gathering: Gathering, replacing: Gathering? = none) {
  var next = latest()
  if next.find(gathering.id) != replacing { fail Outdated {} }
  next.put(gathering)
  save(next)
}

pub fn remove(gathering: Gathering) {
  var next = latest()
  if next.find(gathering.id) != gathering { fail Outdated {} }
  next.remove(gathering.id)
  save(next)
}

pub fn choose(id: Id, choice: Choice) {
  var next = copy @plan
  next.choose(id, choice)
  save(next)
}

pub fn set_party(class: Class, party: Party) {
  var next = copy @plan
  next.set_party(class, party)
  save(next)
}

// `shown` is the plan that the officer agreed to give up.
pub fn restore_sample(shown: Plan) { save_over(shown, sample.saturday()) }

// The classes keep their numbers.
pub fn clear_gatherings(shown: Plan) {
  save_over(shown, Plan(Class.all.map(class => shown.party(class))))
}

pub fn undo() {
  var next = latest()
  if @history.undo(edit next) { @saved.set(next) }
}

pub fn redo() {
  var next = latest()
  if @history.redo(edit next) { @saved.set(next) }
}

// Another tab may have saved a change that this one hasn't heard of yet.
fn latest() -> Plan {
  @saved.read_again()
  @plan
}

fn save(next: Plan) { save_over(copy @plan, next) }

// An edit is made to the plan that's shown, so it mustn't replace a newer one.
fn save_over(shown: Plan, next: Plan) {
  if latest() != shown {
    return toasts.show("The plan was changed in another tab. Try that again.", kind: :warning)
  }

  if next == @plan and not @is_unreadable { return }
  @history.record(@plan)
  @saved.set(next)
}

// The rain that a shelter is judged by. If the slider's would miss the gathering, it's one that
// starts halfway through.
pub fn trial_rain(gathering: Gathering) -> Rain {
  if weather.rain.start < gathering.end { return weather.rain }
  Rain { ..weather.rain, start: (gathering.start + gathering.end) / 2 }
}

pub fn verdict(id: Id, choice: Choice) -> Verdict? {
  verdicts.judge(@plan, id, choice, trial_rain(try @plan.find(id)))
}

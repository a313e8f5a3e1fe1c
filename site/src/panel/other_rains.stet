// What a suggested shelter would do if the rain came at another time.
import ../rules/advice
import ../rules/campus { Hall }
import ../rules/classes { Class }
import ../rules/plan { Id, Plan }
import ../rules/rain { Warning }
import ../state/planner
import ../state/weather
import ../wording
import ./background

// All that an answer depends on. The rain's start isn't among it.
data Question { plan: Plan, id: Id, hall: Hall, warning: Warning }
data Answer { question: Question, stranded: List<Class> }

fn answer(question: Question) -> Answer {
  stranded =
    advice.stranded_in_other_rains(question.plan, question.id, question.hall, question.warning)
  Answer { question, stranded }
}

pub view OtherRains(id: Id, hall: Hall) {
  var latest: Answer? = none

  live question = Question { plan: planner.plan, id, hall, warning: weather.warning }
  live stranded: List<Class>? = if @latest is some(found) and found.question == @question {
    found.stranded
  } else {
    none
  }

  // This takes hundreds of days, so it waits for the slider to rest.
  task find_answer {
    run while @stranded is none
    restart on @question, weather.rain.start

    await sleep(200ms)
    asked = copy @question
    @latest = await background.run(() => answer(asked))
  }

  <small id="other-rains-{id}" class="other-rains" aria-busy={@stranded is none}>
    match @stranded {
      none => "Checking other rains…"
      some([]) => {}
      some(classes) => "Strands the {wording.class_list(classes)} in another rain"
    }
  </small>
}

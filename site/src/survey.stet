// What the page would say for every start of the rain, summed up in spans. Like the rules, this has
// no vars or views.
import ./rules/advice { Risk }
import ./rules/classes { Class }
import ./rules/spans { Reading, Span }

// A class, and each unbroken run of the starts that would strand it.
pub data Stranding { key class: Class, runs: List<Span<Class>> }

// `risks` has an entry for each start. The youngest class comes first.
pub fn strandings(risks: [Risk]) -> List<Stranding> {
  Class.all
    .map(class => Stranding { class, runs: spans.of(risks.map(risk => stranding_in(risk, class))) })
    .filter(it => not it.runs.is_empty())
}

fn stranding_in(risk: Risk, class: Class) -> Reading<Class>? {
  if risk.stranded.has(class) { Reading { words: class } } else { none }
}

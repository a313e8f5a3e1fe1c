import test_tabs { BrowserTab, css }
import ../page_helpers { open_any_rain }
import ../rules/classes { Class }
import ../rules/examples { mended_sample, on_the_hour, with_sample_numbers }
import ../rules/generated { seeded_plan }
import ../rules/plan { Plan }
import ../rules/sample
import ../state/weather
import ../survey { Tent }

with test_tabs

const next_start_rule = "If a class's call would then come before the radar showed the rain, that class and its drivers use the next start. It may get up to 4 more minutes of rain."

fn print(plan: Plan) -> BrowserTab {
  tab = open_any_rain(plan)
  tab.click("Print the moves")
  tab.set_printing(true)
  tab
}

test "a sheet has its fair moves, and a block from the first move that each span changes" {
  tab = print(sample.saturday())
  expect tab.texts(css("#crew-fiftieth .finder li"))
    == ["9:00 AM–2:40 PM Block 1", "2:45–4:55 PM Block 2"]
  expect tab.texts(css("#crew-fiftieth :is(h4, .block > p, tr:has(b))")) == [
    "Fair moves",
    "9:41 AM College Inn → Library Memorial 10 at 9:44, 8 at 9:54 10:00 AM",
    "11:30 AM Library → College Inn Home 10 at 11:33, 8 at 11:43 11:49 AM",
    "2:17 PM College Inn → Rose Garden Garden party 10 at 2:20, 8 at 2:26 2:30 PM",
    "5:00 PM Rose Garden → College Inn Home 10 at 5:03, 8 at 5:09 5:13 PM",
    "Rain starts 9:00 AM–2:40 PM Block 1 of 2 for the 50th",
    "Takes over after the 11:30 AM move, Library → College Inn.",
    "2:17 PM College Inn → Playhouse Rain move: Garden party 10 at 2:20, 8 at 2:26 2:30 PM",
    "5:00 PM Playhouse → College Inn Home 10 at 5:03, 8 at 5:09 5:13 PM",
    "Rain starts 2:45–4:55 PM Block 2 of 2 for the 50th",
    "Takes over after the 2:17 PM move, College Inn → Rose Garden.",
    "Rain − 13 Rose Garden → Playhouse Rain move: Garden party 10 at Rain − 10, 8 at Rain − 4 Rain",
    "5:00 PM Playhouse → College Inn Home 10 at 5:03, 8 at 5:09 5:13 PM",
  ]

  // The sketch has the ways to the Playhouse from the College Inn and from the Rose Garden.
  expect tab.count(css("#crew-fiftieth polyline")) == 2
  for door in ["1030,545", "985,345"] {
    expect tab.count(css("#crew-fiftieth polyline[points^='{door}'][points$='905,555']")) == 1
  }
}

test "a move that differs only in its trouble begins a block" {
  tab = print(sample.saturday())
  expect tab.texts(css("#crew-fortieth h4 b"))
    == ["9:00 AM–1:25 PM", "1:30–3:00 PM", "3:05–3:10 PM", "3:15–4:55 PM"]
  expect tab.texts(css("#crew-fortieth .block :is(p, tr:has(b))"))[..2] == [
    "Replaces all 6 fair moves.",
    "11:52 AM College Inn → Rose Garden Lunch Trouble: No shelter 8 at 11:55 12:00 PM",
  ]
}

test "every sheet gives its warning, and says how to read it" {
  tab = open_any_rain(sample.saturday())
  tab.type("Radar warning", "45")
  tab.click("Print the moves")
  legend = "This sheet assumes a radar warning of 45 minutes. Round the rain's start down to five minutes, so that 4:23 counts as 4:20. {next_start_rule} Rain before 9:00 AM counts as 9:00. “Rain” is that time, “Rain − 13” is 13 minutes before it, and “Rain + 8” is 8 minutes after."
  expect tab.count(css("dialog .legend", text: legend)) == 5
  expect tab.count(css(".finder"), showing: "For any other start, keep to the fair moves.") == 4
}

test "only a class with riders and moves has a sheet, and one that's indoors has no blocks" {
  tab = print(with_sample_numbers([
    on_the_hour(:fifth, 15, 17, :green, :gym),
    on_the_hour(:fortieth, 15, 17, none),
    on_the_hour(:sixtieth, 15, 17, :library),
  ]))
  expect tab.texts(css("dialog section :is(h3, .finder, h4)"))
    == ["Drivers for the 60th", "Keep to the fair moves, whenever it rains.", "Fair moves"]
}

test "an empty day has no sheets for drivers" {
  tab = print(with_sample_numbers([]))
  expect tab.is_visible("There are no moves until a gathering is on the map.")
  expect tab.count(css("dialog section")) == 0
}

test "every sheet says what to do if rounding down is too early, and the tab says how it checks" {
  tab = open_any_rain(mended_sample())
  expect tab.has_text(css(".any-rain"), "Starts are checked every five minutes.")
  tab.click("Print the moves")
  tab.set_printing(true)
  expect tab.count(css("dialog .legend"), showing: "4:23 counts as 4:20. {next_start_rule}") == 5
}

// A class's calls for one start, as the officer's pages give them, if they have no trouble.
fn calls_for(tents: [Tent], class: Class, start: Int) -> List<Int> {
  tents
    .filter(it => it.gathering.class == class)
    .flat_map(it => it.rows.filter(row => row.first <= start <= row.last))
    .filter(row => row.words.trouble.is_empty())
    .flat_map(row => row.times.map(time => time.given(start)))
}

test "an officer who does as the sheets say never has to call before the radar shows the rain" {
  set_time_limit(2m)
  legend = print(with_sample_numbers([])).texts(css(".legend"))[0]
  for plan in [mended_sample()] + List.filled_by(12, seeded_plan) {
    for warning in weather.warnings {
      tents = survey.tents(plan, warning)
      for minute in clock.opening..=clock.closing {
        for class in Class.all {
          seen = minute - warning
          var start = minute - minute % 5
          is_too_early = calls_for(tents, class, start).any(call => call < seen)
          if is_too_early and legend.contains(next_start_rule) { start += 5 }
          expect calls_for(tents, class, start).filter(call => call < seen) == []
          expect start <= minute + 4
        }
      }
    }
  }
}

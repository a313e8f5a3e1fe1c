import ./examples { on_the_hour, with_equal_numbers }

test "a class can't be at two gatherings at once, though one may follow another" {
  lunch = on_the_hour(:tenth, 12, 14, :green)
  var plan = with_equal_numbers([lunch])
  expect plan.put(on_the_hour(:tenth, 13, 15, :gym)) fails Overlap { .. }
  expect plan.gatherings == [lunch]

  plan.put(on_the_hour(:tenth, 14, 15, :gym))
  plan.put(on_the_hour(:tenth, 10, 12, :gym))
  plan.put(on_the_hour(:fifth, 12, 14, :gym))
  expect plan.program(:tenth).map(it => it.start / 60) == [10, 12, 14]
}

test "a gathering can be moved over its own old time" {
  lunch = on_the_hour(:tenth, 12, 14, :green)
  var plan = with_equal_numbers([lunch])
  plan.put(Gathering { ..lunch, end: 15 * 60 })
  expect plan.gatherings.map(it => it.end) == [15 * 60]
}

test "a gathering that has gone can be chosen for or removed without harm" {
  (lunch, tea) = (on_the_hour(:tenth, 12, 14, :green), on_the_hour(:tenth, 15, 16, :gym))
  var plan = with_equal_numbers([lunch, tea])
  plan.remove(lunch.id)
  plan.remove(lunch.id)
  plan.choose(lunch.id, :venue(:field))
  expect plan.gatherings == [tea]
}

test "saved text is refused if it breaks a rule" {
  plan = with_equal_numbers([
    on_the_hour(:tenth, 12, 14, :green, :gym),
    on_the_hour(:fifth, 13, 15, :field),
  ])
  saved = json.encode(plan)
  expect json.try_decode<Plan>(saved) == plan
  expect json.try_decode<Plan>(saved.replace("fifth", "tenth")) is none
  expect json.try_decode<Plan>(saved.replace("gym", "orchard")) is none
}

test "a plan that was saved before there were boxes opens whole, with none ticked" {
  party = `{"headcount":100,"pace":50,"riders":0,"carts":1}`
  lunch = `{"id":1012,"class":"tenth","title":"Party","start":720,"end":840,"venue":"green","shelter":"gym"}`
  saved = `{"parties":[` + List.filled(6, party).join(",") + `],"gatherings":[` + lunch + "]}"
  plan = json.decode<Plan>(saved)
  expect plan == with_equal_numbers([on_the_hour(:tenth, 12, 14, :green, :gym)])
  expect not plan.gatherings[0].can_share
}

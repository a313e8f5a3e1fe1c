import ./examples { gathering, plan_of }

test "a class can't be at two gatherings at once, though one may follow another" {
  lunch = gathering(:tenth, 12, 14, :green)
  var plan = plan_of([lunch])
  expect plan.put(gathering(:tenth, 13, 15, :gym)) fails Overlap { .. }
  expect plan.gatherings == [lunch]

  plan.put(gathering(:tenth, 14, 15, :gym))
  plan.put(gathering(:tenth, 10, 12, :gym))
  plan.put(gathering(:fifth, 12, 14, :gym))
  expect plan.program(:tenth).map(it => it.start / 60) == [10, 12, 14]
}

test "a gathering can be moved over its own old time" {
  lunch = gathering(:tenth, 12, 14, :green)
  var plan = plan_of([lunch])
  plan.put(Gathering { ..lunch, end: 15 * 60 })
  expect plan.gatherings.map(it => it.end) == [15 * 60]
}

test "a gathering that has gone can be chosen for or removed without harm" {
  (lunch, tea) = (gathering(:tenth, 12, 14, :green), gathering(:tenth, 15, 16, :gym))
  var plan = plan_of([lunch, tea])
  plan.remove(lunch.id)
  plan.remove(lunch.id)
  plan.choose(lunch.id, :venue(:field))
  expect plan.gatherings == [tea]
}

test "saved text is refused if it breaks a rule" {
  plan = plan_of([gathering(:tenth, 12, 14, :green, :gym), gathering(:fifth, 13, 15, :field)])
  saved = json.encode(plan)
  expect json.try_decode<Plan>(saved) == plan
  expect json.try_decode<Plan>(saved.replace("fifth", "tenth")) is none
  expect json.try_decode<Plan>(saved.replace("gym", "orchard")) is none
}

test "a plan that was saved before there were boxes opens whole, with none ticked" {
  party = `{"headcount":100,"pace":50,"riders":0,"carts":1}`
  lunch = `{"id":1012,"class":"tenth","title":"Party","start":720,"end":840,"venue":"green","shelter":"gym"}`
  saved = `{"parties":[` + List.filled(6, party).join(",") + `],"gatherings":[` + lunch + "]}"
  plan = json.decode<Plan>(saved)
  expect plan == plan_of([gathering(:tenth, 12, 14, :green, :gym)])
  expect not plan.gatherings[0].can_share
}

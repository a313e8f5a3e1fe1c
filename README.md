# Reunion Rain Plan

A map of Alder College for planning reunion Saturday in fair weather and in wet. It shows which classes are stranded if the rain arrives at a given hour, and how long you can wait before giving up each tent. It's written in Stet, whose pages are experimental, and has only been tried in Chromium.

    stet run --watch                                           # serves the page, and prints its address
    stet prove --thorough && stet test --thorough --scripts    # checks it

## Using it

- **Slide the rain** along the timeline. Classes take to the paths, rooms fill, and trouble glows amber. The strip under the slider shows how many classes each start would strand. The lower slider and the play button move through the day, and leave the rain where it is.
- **Drag a solid pin,** or a bar of the timeline, onto a lawn or into a hall. **Drag an umbrella** to a hall to choose a shelter. While you drag, each place says whether it would work or make the class late for what's next, and a hall says whom it would strand. Escape gives up.
- **Click a pin or a bar** to do the same in a form, and to change the gathering's name, class or hours, or tick **Can share a hall**. That's the way with a keyboard, and the easier way on a phone. Cancel and Escape drop what you've entered, and the browser asks before a reload would.
- **Click "+5"** for the pins that don't fit in a place. It's amber if one of them is in trouble or lacks a shelter. They're listed by name, and work as other pins do. A finger drags one by its pin, and scrolls the list by its words.
- **Trouble** says what's wrong and suggests shelters. **When to call** has each tent's deadline. **Classes** has the headcounts, paces, riders and carts.
- **Any rain** checks every start of the rain at once, lists who's stranded and any other trouble, and offers halls that are safe in all of them. Choose a run or a row to see its first start on the map.
- **Print the moves** gives the calls for you, and a sheet for each class's drivers, for **This weather** or for **Any rain**. It opens on Any rain if that tab is showing.
- **Start over** empties the day or brings back the sample. It asks first, and says what it will replace.

The plan is saved in the browser, and changes can be undone. An edit is turned down if it would overwrite a change from another tab.

The radar warning is saved too, and is the same in every tab. It's 30 minutes if none of the toolbar's choices can be read. It isn't part of the plan, so Undo and Start over leave it alone. Every sheet gives it, unless that's for fair weather. The rain's start isn't saved.

## How the day plays out

The brief leaves these open, so they were decided here.

- The plan is for one day, from 9 AM to 11 PM. Once the rain starts, it doesn't stop. Its start is tried in steps of five minutes.
- The radar shows the rain 30 minutes ahead, unless you choose otherwise, and no call can come before that. Until its call, a class keeps to the fair-weather plan, and it can't be turned round on a path.
- A class takes the shortest way in meters, even if its steps make that slower. A move takes 3 minutes to gather, and then lasts until the walkers and the last cart are in. A class that has riders goes round stairs, and so can't get to the Old Chapel, stay on there or leave it without trouble. Each class has its own carts.
- A class leaves a gathering when it ends, unless a call comes first. It goes home if it would have 15 minutes there, and otherwise straight on. Those ordinary walks go ahead in the rain, and don't count as being stranded.
- A gathering holds its place from when its class arrives or is due, whichever is first. Two that hold one place at once clash, unless it's a hall and both have **Can share a hall** ticked. Then they *share* it, as their venue or their shelter. A tent is never shared.
- **Classes that share a hall have to fit in it together.** If at any minute they're more than it seats, each gathering that's sharing it then is short of seats, by the most that the hall is over while that gathering is there. So the sample's two Dinners, with 420 people, can't share the Gym's 400 seats. A gathering that clashes isn't counted, since that's a trouble already. To a suggestion or an offer, an overfull hall is only worse if it's more seats short, however long that lasts.
- A call says "Shared with the 50th and 60th" if its gathering would share its shelter at any time, naming each class once, youngest first. That isn't a trouble, and isn't on the drivers' sheets.
- The box is unticked until you tick it, and no suggestion or offer does that for you. Ticking it never changes where or when a class moves, or the time of a call.
- A class is due in its shelter once both the rain and its gathering have begun, and any lateness counts from then. It's *stranded* if the rain falls on one of its gatherings, and that has no workable shelter.
- A tent's call is the last minute that gets the class from the tent to its shelter before the rain. If it can't be at the tent by then, it's the last minute that sends it straight to the shelter in time, before it sets off for the tent.
- If the radar is too late for that call, a class that can still get from its tent to its shelter when it's due is on time. Its call is then the last minute at which it can leave the tent and be on time, without waiting there in the rain. Otherwise the call that it missed is listed.
- A class leaves at its call, unless it's sent from home straight to its shelter, and would arrive before its gathering begins. It then waits at home, and arrives just as the gathering begins. The call is no later for that, since the class has to hear before it would leave for its tent.
- If the radar has shown the rain by the minute a class would set off for home, and it would have under 15 minutes there before leaving straight for a shelter, it skips home. It goes on to the shelter at once, or stays if it's there already. That minute is the tent's call, unless even that is too late, when there's none. If the radar shows the rain later, the class has gone home. If no call from there would work, the minute that it set off for home is listed as the call that it missed, so long as going straight to the shelter then, or staying there, would have been on time.
- If a class is still in a tent from an earlier gathering, and leaving when that ends would make it late for the shelter of its next gathering in the same tent, the call cuts the earlier one short. It comes at the last minute that has the class in that shelter when it's due, and the class gives up the tent as it leaves and needs the hall from when it's due there. If the radar shows the rain only after that call, the class leaves when it shows, and is late. If even leaving on first reaching the tent would be late, there's no call, and nothing is cut short. A gathering anywhere else is never cut short. The call says "Cuts short: Reception", naming each gathering that the class does leave early, and that isn't a trouble.
- While you drag, and in the form, a venue's own troubles are judged in fair weather. A shelter's are judged in the slider's rain, or if that would miss the gathering, in rain that starts halfway through it. A hall with no troubles of its own says "Strands the 10th" in place of "Works" if it would spoil another gathering's shelter in that rain, even with Fair selected. That's a shelter that would be workable were this gathering left unplaced, and isn't with this choice. Each such class is named once, youngest first, even the gathering's own. You can still choose the hall. A lawn never says this.
- A hall or a lawn with no other fault says "7 min late for Talk" in place of "Works" if the class would then be late for its next placed gathering, at its venue or in its shelter. That's so even if it would be late with any choice. A shelter is judged in that same rain. A venue is judged both in that rain and in fair weather, and gives the larger figure. You can still choose the place. The map cuts a long name short, and the form has all of it.
- A shelter is suggested only if it's workable, strands no class that wasn't stranded already, and gives no gathering a new trouble or a worse one. If every workable hall fails that, they're named, and the choice is left to you.
- A suggestion is picked for the rain that's being tried, though halls that hold up at other hours come first. If it would strand a class at any start that doesn't strand it now, it says "Strands the 10th in another rain". Each such class is named once, youngest first, even the gathering's own, and you can still take it. That's checked in the background once the slider rests. Until then, and again after any change to the plan, the warning or the hall, it says "Checking other rains…". It doesn't mention other trouble in other rains, which the offers under Any rain never bring.

## Any rain

A *start* is each five minutes from 9:00 AM to 11:00 PM, with the radar warning that you've chosen. The tab says that starts are checked every five minutes. The sliders and the Fair button make no difference to the tab or its sheets. Rain before 9:00 AM counts as 9:00.

- The tab names each class that any start would strand, youngest first, with every unbroken run of such starts.
- Under that, *Other trouble* has the runs for each gathering with a trouble that doesn't itself strand its class. That's any trouble at its venue but the lack of a shelter, such as being late indoors or a clash in its tent, even at a start that also strands the class. The list is by start and then youngest class, and is left out if it's empty.
- Then comes each outdoor gathering, in that order too, with a row for each span of the starts that rain on it. A row says only what When to call would, even if its tent has a clash before the call.
- Working from 9:00 AM, each *span* is as long as it can be. All its words and figures stay the same, and each of its times is either fixed on the clock or a fixed number of minutes from the rain, as in "Rain − 13". A span of one start uses clock times. Only what's written counts, so two clashes that both read "Taken by the 10th" don't split a span.
- A gathering with trouble in any row is offered the smallest hall that's workable for every start that rains on it, and that at no start strands a class that wasn't stranded then, or gives any gathering a new or worse trouble. As with suggestions, trouble in a shelter that had none is new, even if its tent had the same kind. Taking an offer changes that one shelter, and nothing else in the tab alters the plan.
- Offers are looked for in the background, from the top down. Any change to the plan or the warning withdraws them, and each says "Looking for a safe hall…" until it's found again.
- Your pages have what the tab has, without offers. They also name the gatherings that are unplaced, and those in trouble at any start, indoors or out.
- Each class with riders and moves starts a new page with its fair-weather moves. It has a *block* for each span in which anything on that list would differ, troubles included. A block runs from the first move that differs to the end of the day. For any other start, the fair moves stand. The top of the sheet lists the blocks, and the sketch shows every rain move.
- Every sheet gives its radar warning, explains "Rain − 13", and says to round the rain's start down to five minutes, and that rain before 9:00 AM counts as 9:00. If a class's call would then come before the radar showed the rain, it has that class and its drivers use the next start, which may mean up to 4 more minutes of rain.
- A block, or a gathering's rows, is only split if it wouldn't fit on one page.

## Limits

These follow from the rules above, and the owner has settled that they stay. REVIEWS.md has a plan that shows each.

- **The minutes between starts aren't checked.** Rain at 3:17 can make a class late although 3:15 and 3:20 don't, which is why the sheets may send it to the next start.
- **A late class counts against a shared hall's seats before it's there.** So another class can be stranded in a hall that the map never shows as overfull.
- **A suggestion or an offer can keep a hall overfull for longer,** so long as it's no more seats short.
- **A longer radar warning can strand a class that a shorter one doesn't.** The first call that the radar allows is used, even if it has the class in its hall while that's taken and a later one wouldn't.
- **The listed call can be well before the last that would do,** if it has the class skip home, or the radar allows the first of two. The later call isn't shown.
- **A class that can't quite be on time may get no call,** and then be far later than it need be. The least late call isn't listed.
- **Drivers only hear of a trouble that comes with a move.** If a class stays on in its tent for a gathering with no shelter, only your pages say that it's stranded.
- **Nothing printed says "Shared with" for gatherings that share their venue,** since they have no call.
- **A tab that's been open since before Can share a hall was added drops every tick** when it saves, with no message. Reload it first.

The page also plays one start for all the classes. It doesn't check a day on which the sheets send some to the next start and not others.

## The rules, and how they're checked

The rules are in site/src/rules/, which has no vars or views, and site/src/survey.stet sums them up for any rain. The main promises are in promises.stet, and rest on the claims of `Day.new`. Three files are only for proofs, and say what's right: fair_day.stet for the fair day, bookings.stet for the stays, and approach.stet for the calls.

A *stay* is a class's use of one place for a gathering. It holds that place from when the class arrives or is due, whichever is first. So a late class counts against a hall and its seats before it's there.

The proofs cover every plan and every rain, but only the answers that the rules work out. What the page then draws, saves and prints is only tested, as is all that's listed at the end.

**Every class is in one place or traveling between two, with its headcount intact.** It's proved that:

- Each class has one list of trips for the day, and the whole class makes every trip.
- A trip starts where the last one ended, and not before it has. Where a class is at any minute follows those trips.
- The people indoors, on lawns and on the move add up to everyone.
- The carts' runs seat every rider, and no cart is overloaded.

**Sliding the rain never alters the fair-weather plan.** The compiler checks that the rain's slider and the Fair and Rain buttons can't reach the saved plan, and that playing out a day only reads it. Only the views and edits listed in app.stet can save a plan. That those views don't do so by themselves as the rain slides is only tested. It's proved that:

- Choosing a radar warning never writes to the saved plan.
- In fair weather each class follows its program as described above, whatever its shelters are.
- At every minute before the radar shows the rain, each class is in the same place or on the same trip as in fair weather.
- Choosing a shelter changes nothing else in the plan, not even a box. Editing one gathering, or one class's numbers, leaves the rest alone.

**A shelter is workable only when it's free, big enough and reachable in time.** It's proved that a stay in a shelter has no troubles exactly when all of these hold:

- No other gathering holds the hall at the same time, unless both are ticked.
- The hall seats the class, and at each minute all who share it.
- No rider meets stairs. No place works for riders unless they could get there from home without any.
- The class arrives by when it's due.

The stays and moves that this is judged by are proved right too:

- *No stay is missing.* Each placed gathering has a stay at its venue, or in its shelter if it has one and the rain falls on it. Whenever a class is on a lawn or in a hall, one of its stays holds that place.
- *No stay is made up.* Each is for one of the plan's gatherings. The whole class makes its trip, and is there from when it arrives until the stay is over.
- *A stay lasts until its gathering ends.* The exception is a tent that the class leaves for a hall, once the radar has shown the rain.
- *A move takes as long as it should.* It has its route's meters and steps. After 3 minutes to gather, it lasts just until the walkers and the last cart are in. Each run boards as soon as the carts are back.

**The right classes are listed as stranded.** It's proved that a class is listed exactly when the rain falls on one of its gatherings, and that has no workable shelter. A class that isn't listed spends every wet minute of its outdoor gatherings in the halls that were chosen, with a seat for everyone who's there. It may still walk in the rain before or after a gathering.

**A hall is only shared by consent, and only works if everyone fits.** It's proved that:

- Two gatherings that hold one place at once clash, unless it's a hall and both are ticked. Then they never do.
- While a class is at a stay that has no troubles, the place seats everyone who's there. Another class is only there if it's a hall, and both of their gatherings are ticked.
- A gathering that isn't ticked needs seats for its own class alone.
- A ticked gathering is "Shared with" exactly the classes whose ticked gatherings hold its hall at the same time.
- A gathering's box changes neither its own moves nor its call. That it changes none later in the day is only tested.

**A suggested shelter works, and strands nobody new.** It's proved, for the rain that's being tried and no other, that it's workable, strands no class that wasn't stranded already, and spoils no other gathering's shelter. It's also proved that "Strands the 10th in another rain" names exactly the classes that it would newly strand at any of the 169 starts. That those words are never out of date is only tested.

**A hall that says "Works" spoils no other gathering's shelter.** That's proved for the one rain that the hall is judged by. So is that "Strands the 10th" names exactly the classes whose shelters it would spoil. That "Works" is only said when the gathering itself would have no trouble there is only tested.

**A place that says "Works" doesn't leave the class late for its next gathering.** That's proved for the one rain that it's judged by, and for a venue in fair weather too. So is that "7 min late for Talk" names the class's next placed gathering, with the larger figure. Other rains and later gatherings aren't judged.

**The listed call is the latest that works.** This is proved one gathering at a time, taking the class's earlier moves as given:

- The listed minute works by the rules above, and no later one does. That includes a call that cuts a gathering short, skips home, was missed by going home, or comes after the radar was too late for the first.
- There's no call only if none would work, and going straight to the shelter once the class is free would be late.

Those rules pass over a later call in two cases: the radar allows the first call, or the class skips home, and so goes on at once.

Over the whole day, it's proved that a class reaches its shelter on time exactly when it has a call, and the radar shows the rain by then. It then leaves at that call, or waits at home as described above. It's also proved that the calls are in order of time, and that when a call's minute comes, its tent has a flag with that time, unless the gathering is over.

**A class isn't called late for its shelter when it could be on time.** These cases are proved, again one gathering at a time:

- It's due in its shelter exactly when both the rain and the gathering have begun.
- If the radar has shown the rain by the time it's free, it's on time whenever going straight to the shelter would be. For a class that's already in the tent, that includes leaving before an earlier gathering ends. If it goes home first, it has 15 minutes there.
- If it goes by way of its tent, it doesn't wait there in the rain. It's on time exactly when it would be by leaving as soon as it's there and warned.
- If it's sent from home straight to its shelter, it's never there before its gathering begins. Waiting never makes it late: if it's late, it left as soon as it was home and the radar showed the rain.
- An earlier gathering is only cut short in the same tent, and never to reach the shelter early.

**Any rain agrees with each single rain.** This and the offers are proved for the 169 starts, with the radar warning that you've chosen.

- A start is in one of a class's runs exactly when it strands that class.
- A start is in one of a gathering's runs under Other trouble exactly when it gives it such a trouble. No trouble is hidden: if a start gives a gathering any, it strands that class or is in one of those runs.
- Every outdoor gathering is listed. If a start gives it a call, just one row has that start, with that call's time, move, "Cuts short", "Shared with" and troubles. Otherwise none does.
- Every class with riders and moves has a sheet. If a start changes its moves, just one block has that start, and otherwise none does. The block begins at the first move that differs, and with the fair moves before it, gives exactly that rain's moves.
- A gathering is named as in trouble exactly when it is for some start.

For rain between two starts, it's proved that if a shelter works at the next start, the radar shows the rain before that call, and the class is in at most 4 minutes after it's due. That's for a day in which every class uses that start.

Picking a gathering's call and a class's moves out of one day is only tested. They're put into words by the same code as for When to call and This weather.

**An offered hall is safe at every start.** It's proved that it's workable for every start that rains on its gathering. At no start does it strand a class that wasn't stranded then, spoil a shelter that worked, or give a gathering a new or worse trouble. Telling whether a trouble is new or worse is only tested.

The compiler checks that choosing a run or a row can't change the plan, and that an offer can only change it by choosing a place. That its button chooses just that shelter, and is withdrawn when it's out of date, is only tested.

It's also proved that no plan expects a class at two gatherings at once, and that the page only starts over after a yes.

**Only tested** are:

- That the rules always give an answer, and never panic.
- The routes. For every pair of places, each follows the paths, adds up their meters and steps, and is the shortest way there, or for riders the shortest with the fewest steps.
- When a class sets off on its ordinary walks, once the radar has shown the rain. Those are the walks home, and to gatherings that are indoors, dry or without a shelter.
- Which kind of trouble is named, and its figures, such as the minutes late or the seats short.
- That the radar warning outlasts a reload, and that Undo and Start over leave it alone.
- The order and wording of the names in "Shared with" and "Strands", and which gatherings a call is said to cut short.
- That each place gets a verdict at all, and which rain it's judged by.
- That a suggested shelter makes no trouble worse, that one is suggested whenever one would do, and which is picked.
- That an offer is the smallest safe hall, and that there's one whenever a hall would do.
- That each span is as long as it can be, that one of a single start has clock times, and the order of the tab's classes and gatherings.
- The strip under the slider. Where the printed pages break was only checked by eye.

Whole days are also compared with a slow model in model.tests, which tries every minute for each call. It runs on the sample, on generated plans in which each class has its own numbers and some boxes are ticked, and on pairs of gatherings with the rain starting at each minute around them.

## Stet's parts

The page uses the starter's look, icons, extra/data_table, extra/zoomable, extra/undo, and the dialog, menus, shortcuts, tabs, toasts and tooltips widgets. Three that might have fitted were left:

- extra/sortable orders rows within lists. Here a drop picks a place in an SVG map, and order means nothing.
- extra/panes would let the side panel be resized, but the map has fixed proportions, and the layout has to become one scrolling column on a phone.
- widgets/combobox would hide the places behind typing. There are only eleven, and the form shows them together so that they can be compared.

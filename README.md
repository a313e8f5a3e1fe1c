# Reunion Rain Plan

This web page is for the alumni officer who runs reunion Saturday at Alder College. You place each class's gatherings on a campus map, and give the outdoor ones a hall to shelter in. The page shows which classes are stranded if the rain arrives at a given hour, and how long you can wait before you make the call to give up each tent. It also prints the moves for the students who drive the carts.

It runs in the browser, with no server. It's written in Stet, whose pages are experimental, and has only been tried in Chromium.

## Try it

Run this in the project's folder, and open the address that it prints.

    stet run --watch

A first visit opens on a sample Saturday, which you can make safe for any rain:

1. The rain starts at 4:00 PM, and the page says "3 classes are stranded". They're the 10th, 25th and 60th, with 465 people.
2. Open **Any rain**, and scroll down to the top offer, which is "Shelter the 40th in the Library". Take it.
3. Take the top offer twice more. Those are the Boathouse for the 60th, and then the Playhouse for the 10th.
4. The page now says "Nobody is stranded, whenever it rains", and has no offers left.
5. Press **Print the moves**. You get your calls, and sheets for the drivers of the 25th, 40th, 50th and 60th.

To plan a day of your own, use these:

- **Start over** empties the day or brings back the sample, and **Add a gathering** opens a blank form.
- **Drag a solid pin,** or a bar of the timeline, onto a lawn or into a hall. **Drag an umbrella** to a hall to choose a shelter. Each place says how it would do, and Escape gives up.
- **Click a pin or a bar** to do the same in a form, which also has the gathering's name, class and hours, and **Can share a hall**. That's the way with a keyboard, and the easier way on a phone.
- **Slide the rain** along the timeline. Classes take to the paths, rooms fill, and trouble glows amber. The strip under the slider shows how many classes each start would strand. The lower slider and the play button move through the day, and leave the rain where it is.
- **Trouble** says what's wrong in that rain, and suggests shelters. **When to call** has each tent's deadline. **Classes** has each class's headcount, pace, carts and riders, who are the people that need a cart.
- **Any rain** checks every start of the rain at once, and offers halls that are safe in all of them. Choose one of its runs or rows to see the first start on the map.
- **Print the moves** prints for **This weather** or for **Any rain**. It opens on Any rain if that tab is showing.

## What's proved, and what's only tested

The answers that the rules work out are proved, for every plan and every rain. What the page then draws, saves and prints is only tested. This runs both kinds of check:

    stet prove --thorough && stet test --thorough --scripts

### Proved

The [rules](#the-rules) below explain the terms.

- **Every class is in one place or traveling between two, with its headcount intact.** The whole class makes each trip, from where the last one ended. The people indoors, on lawns and on the move add up to everyone.
- **A move takes as long as its route demands.** The carts seat every rider, none is overloaded, and each run boards as soon as they're back.
- **Sliding the rain never alters the fair-weather plan.** The rain's slider and the Fair and Rain buttons can't reach the saved plan, and choosing a warning never writes to it. A fair day ignores the shelters, and a wet day is the same until the radar shows the rain.
- **A shelter is workable exactly when it's free, big enough and reachable in time.** No place works for riders unless they could get there from home without stairs.
- **No use of a place is missed or made up.** A class holds each lawn or hall that it's in until its gathering ends, or until it gives up a tent for a hall.
- **Exactly the right classes are listed as stranded.** Any other class spends each wet minute of its outdoor gatherings in the halls that you chose, with a seat for everyone.
- **A hall is only shared by consent, and only works if everyone fits.** A gathering that isn't ticked needs seats for its own class alone. "Shared with" names exactly the classes that share it. A gathering's box changes neither its own moves nor its call.
- **The listed call is the latest that works by the rules,** and there's none only if none would work. This is proved one gathering at a time, taking the class's earlier moves as given.
- **A class is on time for its shelter exactly when it has a call, and the radar shows the rain by then.** It leaves at that call, or waits at home as the rules say. The calls are listed in order, and each flies on its tent when its minute comes, unless the gathering is over.
- **A class isn't made late when it could be on time.** This too is for one gathering at a time. It covers a class that's warned by the time it's free, one that goes by way of its tent, and one that's sent from home. An earlier gathering is only cut short in the same tent, and never to reach the shelter early.
- **A place that says "Works" doesn't make the class late for its next gathering, and such a hall spoils no other shelter.** "7 min late for Talk" and "Strands the 10th" name the right gathering, figure and classes. All that is for the weather that the place is judged by.
- **A suggestion is workable, strands no new class and spoils no shelter,** in the rain that's being tried. "Strands the 10th in another rain" names exactly the classes that it would newly strand at any start.
- **An offer is safe at every start.** It's workable whenever the rain falls on its gathering. It never strands a new class, spoils a shelter, or brings a new or worse trouble.
- **Any rain agrees with each of the 169 starts,** for the warning that you've chosen. Its runs, rows and blocks say just what that rain gives, and leave out no tent, no trouble and no class that has riders and moves.
- **The next start is in reach of rain that falls between two.** If a shelter works at that start, the radar shows the real rain before its call, and the class is in at most 4 minutes after it's due. That's for a day on which every class uses that start.
- **An edit changes only what it's about,** which is one place, one gathering or one class's numbers. No plan expects a class at two gatherings at once.
- **Only the views and edits listed in app.stet can save a plan.** Choosing a run or a row can't, and a suggestion or an offer can only choose a place. The page only starts over after a yes.

### Only tested

- **The page.** That covers its words, its order, the strip under the slider, and what outlasts a reload, Undo or Start over. It also covers that no view saves a plan by itself as the rain slides.
- **That the rules always give an answer,** and never panic.
- **The routes.** For every pair of places, each follows the paths, adds up their meters and steps, and is the shortest way, or for riders the shortest with the fewest steps.
- **When a class sets off on its ordinary walks, once the radar has shown the rain.** Those are the walks home, and to gatherings that are indoors, dry or without a shelter.
- **Which kind of trouble is named, and its figures,** and whether it counts as new or worse.
- **Which gatherings a call is said to cut short,** and that a box changes no move later in the day.
- **That each place gets a verdict,** which rain it's judged by, and that "Works" means no trouble for the gathering itself.
- **Which hall is suggested or offered,** and that there's one whenever a hall would do. That a suggestion makes no trouble worse is also only tested.
- **That an offer, or what's said of other rains, is withdrawn when it's out of date,** and that a button chooses just the shelter that it names.
- **That each span is as long as it can be,** and has clock times if it's a single start. Picking one gathering's call, or one class's moves, out of a day is also only tested.

The tests also compare whole days with a slow model, which tries every minute for each call. It runs on the sample, on generated plans, and on pairs of gatherings with the rain starting at each minute around them. Where the printed pages break was only checked by eye.

## The rules

### The day and the rain

- The plan is for one day, from 9 AM to 11 PM.
- A *start* of the rain is any five-minute mark in those hours. Once it starts, the rain doesn't stop.
- The radar shows the rain 30 minutes ahead, unless you choose another *warning*. No call can come before that.

### Moving about

- A class takes the shortest way in meters, even if its steps make that slower.
- A class that has riders goes round stairs. So it can't get to the Old Chapel, stay on there or leave it without trouble.
- A move takes 3 minutes to gather, and then lasts until the walkers and the last cart are in. Each class has its own carts.
- A class leaves a gathering when it ends, unless a call comes first. It goes home if it would have 15 minutes there, and otherwise straight on.
- Those ordinary walks go ahead in the rain, and don't count as being stranded.

### Places and trouble

- A gathering holds its place from when its class arrives or is due, whichever is first.
- Two gatherings that hold one place at once *clash*, unless they share it.
- A class is *due* in its shelter once both the rain and its gathering have begun, and any lateness counts from then.
- A shelter is *workable* if it has no clash and enough seats, no rider meets stairs, and the class is there when it's due.
- A class is *stranded* if the rain falls on one of its gatherings, and that has no workable shelter.

### Sharing a hall

- Two gatherings *share* a hall, as their venue or their shelter, if both have **Can share a hall** ticked. A tent is never shared.
- The box is unticked until you tick it, and no suggestion or offer does that for you.
- Ticking it never changes where or when a class moves, or the time of a call.
- Classes that share a hall have to fit in it together at every minute. So the sample's two Dinners, with 420 people, can't share the Gym's 400 seats.
- Each gathering in an overfull hall is short of seats by the most that the hall is over while it's there. A gathering that clashes isn't counted, since that's a trouble already.
- A call says "Shared with the 50th and 60th" if its gathering would share its shelter at any time. That isn't a trouble, and isn't on the drivers' sheets.

### Calls

Until its call, a class keeps to the fair-weather plan, and it can't be turned round on a path. A tent's call is found in one of these ways:

- **From the tent.** It's the last minute that gets the class from its tent to its shelter before the rain.
- **Straight there.** If the class can't be at the tent by then, it's the last minute that sends it straight to the shelter in time, before it sets off for the tent.
- **A second chance.** If the radar is too late for either of those, the class may still get from its tent to its shelter when it's due. The call is then the last minute at which it can leave and be on time, without waiting in the tent in the rain.
- **A missed call.** With no second chance, the call that the class missed is listed.
- **Skipping home.** A class skips home if the radar has shown the rain by the minute that it would set off there, and it would have under 15 minutes there before leaving straight for its shelter. It goes on to the shelter at once, or stays if it's there already. That minute is the call, unless even that is too late, when there's none.
- **Missed by going home.** If the radar hasn't shown the rain by that minute, the class goes home. If no call from there would work, the minute that it set off for home is its missed call, so long as skipping home would have been on time.
- **Cutting a gathering short.** A class may still be in the same tent for an earlier gathering, and be late for its shelter if it waits for that to end. The call is then the last minute that has it in the shelter when it's due. If even leaving on first reaching the tent would be late, there's no call, and nothing is cut short.

The class then moves like this:

- It leaves at its call. If the radar only shows the rain after that, it leaves as soon as it then can, and is late.
- If it's sent from home straight to its shelter and would be early, it waits at home, and arrives just as its gathering begins. The call is no later for that, since the class has to hear before it would leave for its tent.
- If it cuts a gathering short, it gives up the tent as it leaves, and needs the hall from when it's due there. A gathering anywhere else is never cut short.
- The call says "Cuts short: Reception", naming each gathering that the class does leave early. That isn't a trouble.

### What a place says

While you drag, and in the form, each place gives the first of these that applies. You can choose it whatever it says.

1. It names the troubles that the gathering itself would have there. A venue is judged for those in fair weather, and a shelter in the rain.
2. A hall says "Strands the 10th" if it would spoil another gathering's shelter in the rain. That's a shelter that would be workable were this gathering left unplaced, and isn't with this choice. A lawn never says this.
3. It says "7 min late for Talk" if the class would be late for its next placed gathering, at its venue or in its shelter, even if every choice would make it late. A shelter is judged in the rain. A venue is judged in fair weather too, and gives the larger figure.
4. It says "Works".

The rain is the slider's, even with Fair selected. If that would miss the gathering, it's rain that starts halfway through it. The map cuts a long name short, and the form has all of it.

Wherever "Strands" or "Shared with" names classes, each comes once, youngest first. "Strands" may name the gathering's own class.

### Suggestions and offers

Trouble makes *suggestions* for the rain that's being tried, and Any rain makes *offers* for every start.

- A hall is *harmless* in a rain if it strands no class that wasn't stranded already, and gives no gathering a new trouble or a worse one.
- Trouble in a shelter that had none is new, even if its tent had the same kind. An overfull hall is only worse if it's more seats short.
- A suggestion is workable and harmless in that rain, and halls that hold up at other hours come first. If no workable hall is harmless, they're named, and the choice is left to you.
- If a suggestion would strand a class at a start that doesn't strand it now, it says "Strands the 10th in another rain", and you can still take it. It doesn't mention other trouble in other rains.
- That's checked in the background once the slider rests. Until then, and again after any change to the plan, the warning or the hall, it says "Checking other rains…".
- A gathering with trouble in any of its rows gets an offer. It's the smallest hall that's workable for every start that rains on the gathering, and harmless at every start.
- Offers are looked for in the background, from the top down. Any change to the plan or the warning withdraws them, and each says "Looking for a safe hall…" until it's found again.
- Taking an offer changes that one shelter. Nothing else under Any rain alters the plan.

### Any rain

The tab checks every start with the warning that you've chosen, and says that it checks every five minutes. The sliders and the Fair button make no difference to it or its sheets.

- It names each class that any start would strand, youngest first, with every unbroken *run* of such starts.
- Under that, *Other trouble* has the runs for each gathering with a trouble that doesn't itself strand its class. The list is left out if it's empty.
- Other trouble is any trouble at a gathering's venue but the lack of a shelter, such as being late indoors or a clash in its tent. It's listed even at a start that also strands the class.
- Then comes each outdoor gathering, with a *row* for each span of the starts that rain on it. A row says only what When to call would, even if its tent has a clash before the call.
- Gatherings are listed by when they begin, and then youngest class first.
- Within a *span*, all the words and figures stay the same. Each time is either fixed on the clock or a fixed number of minutes from the rain, as in "Rain − 13". A span of one start uses clock times.
- Working from 9:00 AM, each span is as long as it can be. Only what's written counts, so two clashes that both read "Taken by the 10th" don't split one.

### Printing

Every sheet gives its radar warning, unless it's for fair weather. The rest of these are for the Any rain sheets.

- Your pages have what the tab has, without offers. They also name the gatherings that are unplaced, and those in trouble at any start, indoors or out.
- Each class with riders and moves starts a new page with its fair-weather moves. The top of the sheet lists its blocks, and the sketch shows every rain move.
- It has a *block* for each span in which anything on that list would differ, troubles included. A block runs from the first move that differs to the end of the day. For any other start, the fair moves stand.
- Every sheet explains "Rain − 13". It says to round the rain's start down to five minutes, and that rain before 9:00 AM counts as 9:00.
- If a class's call would then come before the radar showed the rain, the sheet has that class and its drivers use the next start. That may mean up to 4 more minutes of rain.
- A block, or a gathering's rows, is only split if it wouldn't fit on one page.

### Editing and saving

- The plan is saved in the browser, and changes can be undone. An edit is turned down if it would overwrite a change from another tab.
- Start over asks first, and says what it will replace.
- In the form, Cancel and Escape drop what you've entered, and the browser asks before a reload would.
- The pins that don't fit in a place are listed by name under a button such as "+5". It's amber if one of them is in trouble or lacks a shelter.
- Those pins work as others do. A finger drags one by its pin, and scrolls the list by its words.
- The radar warning is saved too, and is the same in every tab. It's 30 minutes if none of the toolbar's choices can be read.
- The warning isn't part of the plan, so Undo and Start over leave it alone. The rain's start isn't saved.

## Limits

The examples use the sample's numbers for each class, and 30 minutes' warning unless they say otherwise.

- **The minutes between starts aren't checked.** The 40th at Lakeside from 3:00 to 5:00, sheltered in the Library, is on time for rain at 3:15 or 3:20, but 3 minutes late for 3:16. That's why the sheets may send a class to the next start.
- **The page plays one start for all the classes.** It doesn't check a day on which the sheets send some to the next start and not others.
- **A late class counts against a shared hall's seats before it's there.** Say that the 5th shelters in the Gym until 3:15, and shares it with the 25th, which is due at 3:00 but arrives at 3:15. The 5th is stranded, 60 seats short, though the map never shows the Gym overfull.
- **A suggestion or an offer can keep a hall overfull for longer,** so long as it's no more seats short. A hall that's 10 seats over from 4:18 may become 10 over from 4:11.
- **A longer radar warning can strand a class that a shorter one doesn't.** The first call that the radar allows is used, even if a later one would avoid a clash. With 30 minutes' warning, a class may be sent straight to the Gym while another class has it. With 20, it goes by way of its tent, and finds the Gym free.
- **The listed call can be well before the last that would do,** if it has the class skip home, or the radar allows the first of two. The later call isn't shown. Say that the 60th is at Lakeside until 1:00, and back for Tea at 1:45, sheltered in the Boathouse. For rain at 1:15 its call is 1:00, though leaving home at 1:24 would do.
- **A class that can't quite be on time may get no call,** and then be far later than it need be. Say that the 60th is in the Rose Garden from 4:00, and stays for Tea at 4:30, sheltered in the Gym. With rain at 4:30 and 45 minutes' warning, it's 32 minutes late. Leaving at 4:00 would make that 2, but the least late call isn't listed.
- **Drivers only hear of a trouble that comes with a move.** If a class stays on in its tent for a gathering with no shelter, only your pages say that it's stranded.
- **Nothing printed says "Shared with" for gatherings that share their venue,** since they have no call.
- **A tab that still runs a version of the page without Can share a hall drops every tick** when it saves, with no message. Reload it first.

## The code

The rules are in site/src/rules/, which has no vars or views, and site/src/survey.stet sums them up for any rain. The page's state is in site/src/state/, and the other folders hold its views.

- day.stet plays a plan out in one weather. For each gathering, moves.stet makes the trips that walks.stet or calls.stet chooses.
- stay.stet finds the troubles of a *stay*, which is a class's use of one place for a gathering.
- verdicts.stet has what a place says, and advice.stet has the suggestions and offers. Both use harm.stet to compare two days.
- The main promises are in promises.stet and call_promises.stet.
- fair_day.stet, bookings.stet and approach.stet say what's right for the proofs, and model.tests is the slow model. They look like the code that they check, and have to be kept apart from it.
- Tests share the plans in rules/examples.tests and rules/generated.tests, and the steps in page_helpers.tests.

## Stet's parts

The page uses the starter's look, icons, extra/data_table, extra/zoomable, extra/undo, and the dialog, menus, shortcuts, tabs, toasts and tooltips widgets. Three that might have fitted were left:

- extra/sortable orders rows within lists. Here a drop picks a place in an SVG map, and order means nothing.
- extra/panes would let the side panel be resized, but the map has fixed proportions, and the layout has to become one scrolling column on a phone.
- widgets/combobox would hide the places behind typing. There are only eleven, and the form shows them together so that they can be compared.

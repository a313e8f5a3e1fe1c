# Reviews

The owner has settled all twelve questions below, in the ticket "Five false all-clears". The first three of the first review and the first two of the second were mended. The rest stay as they are, and README.md gives them under Limits.

## 2027-01-08, of e91f637

**No bug was found.** Seven things are left for the owner to decide, below.

### What was tried

In the built page, in Chromium:

- Sharing: the plans of the ticket's cases 4, 5 and 7, an overfull hall, one class handing over to another, and dragging a ticked gathering and its umbrella.
- Calls: back-to-back gatherings in one tent, a class that's too late for its gathering, and both ends of the day.
- Saving: two tabs editing and adding at once, Start over and Undo, Ctrl+Z behind the form, an old plan, a damaged one, full storage, and odd names and numbers.
- Both kinds of sheet as PDFs, and the form at a phone's width. With 84 ticked gatherings, the Any rain sheets took 2 s, and all the offers 7 s.
- 24 random plans, some with extreme numbers. Nothing panicked, and none of the 14 offers that were taken stranded another class or changed a box.

In a test that isn't committed, 400 random plans were each played in 15 rains, with and without ticks. No tick changed a move or a call, or stranded a class. No stay without troubles had more people than seats, and only stranded classes were found on a lawn in the rain.

### For the owner to decide

These follow the rules as they're written, or were known, but could hurt. The worst is first. Classes have the sample's numbers, and the radar gives 30 minutes.

1. **A reload puts the radar warning back to 30 minutes, which can give an all-clear.** In the sample, take Any rain's three offers, and choose 15 min. All six classes are listed as stranded. Reload, and it says "Nobody is stranded, whenever it rains". The This weather sheets don't say which warning they assume. Should the warning be saved?
2. **Rounding the rain down can ask for a call before the radar shows it.** Take the same three offers, so that nobody is stranded. For rain at 3:17 to 3:19 PM, the sheets say to use 3:15, when the 60th's Tea is called at 2:46 and goes from the Lodge straight to the Boathouse. But the radar shows that rain at 2:47 or later, and the class left for Lakeside at 2:46. The rules, run for 3:17, strand it by a minute. The 40th at Lakeside from 3:00 to 5:00, sheltered in the Library, is also safe at every start, and 3 minutes late for rain at 3:16. Should the minutes between starts be checked, or the sheets warn of this?
3. **A suggestion can strand a class in another rain,** and doesn't say so. The 25th has a Picnic on the Green, 3:00 to 6:00 PM, with no shelter. The 5th is in the Gym, 2:00 to 6:00. The 10th has Lunch in the Orchard, 1:00 to 3:30, sheltered in the Commons. With rain at 5:00, Trouble suggests the Commons. Take it, and the 10th, which was safe in every rain, is stranded for 9:00 AM–3:25 PM.
4. **A class that hasn't arrived counts against a shared hall's seats.** The 5th has Games on the Playing Field, 2:00 to 3:15 PM, sheltered in the Gym. The 25th has Lunch in the Commons, 1:00 to 3:00, and a Panel in the Gym, 3:00 to 5:00, which it reaches at 3:15. Games and the Panel are ticked, and it rains at 2:30. The 5th is stranded, with "There are 460 people with the 25th, and the Gym seats 400", though the map never has more than 250 there. Should seats be kept for a late class?
5. **The sheets leave out two warnings.**
   - Drivers only hear of a trouble that comes with a move. The 50th has a Reception in the Rose Garden, 3:00 to 4:00 PM, sheltered in the Playhouse, and stays on for Dinner until 6:00, with no shelter. Rain at 5:00 strands it, but its sheet shows no trouble, and its Any rain sheet says to keep to the fair moves. The officer's pages do name the Dinner.
   - Two ticked gatherings whose venue is the Gym have no call, so nothing printed says "Shared with" for the caterers.
6. **A tab that's been open since before the box was added drops every tick.** Tick both gatherings of the ticket's case 2, and then change a pace in the old tab. Both classes are stranded again, with no message.
7. **An offer can keep a hall overfull for longer.** The 25th and the 60th are in the Gym, 2:00 to 6:00 PM, and the 40th has a Talk there, 4:30 to 6:00, all ticked. The 40th has Lunch in the Rose Garden, 3:00 to 4:00, with no shelter, and is offered the Library. With rain at 3:30, that has the Gym 10 seats over from 4:11, and not from 4:18.

## 2027-01-08, of 5e319dd

**No bug was found.** This looked where the review above didn't, and leaves five more things for the owner to decide.

### What was tried

In the built page, in Chromium:

- Dragging by touch, at a tablet's size and a phone's: pins, bars, the tray, the "+5" list, a second finger and a cancelled touch. Dragging with a mouse on the zoomed map, and while another tab changes the plan.
- Double-clicking each of the sample's pins and bars at four window sizes, and a suggestion and an offer. No second click changed anything.
- Killing the browser. An edit made 0.3 s before was kept, and only one made at the same instant was lost. Coming back by the Back button showed another tab's edit.
- A class's number left half typed, and then a drag, Undo, Ctrl+P or another topic. Offers while offline, and after Undo or a new warning.
- Long tables, which only draw the rows in view. All 42 calls of a busy day could be scrolled to, and both kinds of sheet had every row when printed. Printing in dark mode, from a scrolled sheet and at a phone's width.

In tests that aren't committed:

- 2,000 random plans with no box ticked gave the same troubles, verdicts and suggestions as before the box was added (a629ff8). So did the offers, on 400 of them.
- 120,000 small plans were each played in 22 rains. No class clashed with itself. In the 27,000 that work in fair weather, no shelter that said "Works" stranded a class that wasn't stranded already.

### For the owner to decide

These follow the rules as they're written, but could hurt. The worst is first. Classes have the sample's numbers, and the radar gives 30 minutes unless it says otherwise.

1. **Any rain's tab shows nothing when a shelter makes its class late for an indoor gathering.** The 60th has Tea at Lakeside, 3:00 to 4:00 PM, sheltered in the Boathouse, and a Talk in the Playhouse at 4:30. The Boathouse says "Works", and the tab says "Nobody is stranded, whenever it rains", with no amber and no offer. But rain at 3:30 makes the Talk 3 minutes late, and the Commons would have been safe. Trouble shows it for that rain, and the printed page names the Talk. Should the tab name it too?
2. **A venue can say "Works" and spoil the class's next gathering.** The 60th has Lunch in the Boathouse, 12:00 to 1:30 PM, and a Talk on the Green, 2:00 to 3:00, sheltered in the Gym. With rain at 2:00, Lunch's form says "Strands the 60th" for the Commons, but "Works" for the Rose Garden, which strands it too. With the Talk in the Gym, the Playhouse says "Works" for Lunch, and makes the Talk 7 minutes late in fair weather. Trouble only says so after Save. Should a lawn warn as a hall does, and either warn of lateness?
3. **A longer radar warning can strand a class that a shorter one doesn't.** The 40th has a Talk in the Gym, 2:45 to 3:15 PM. The 50th has Lunch on the Green, 1:30 to 2:45, and Tea at Lakeside, 3:30 to 4:30, sheltered in the Gym. It rains at 3:15. With 20 minutes' warning, the call is 3:11 and nobody is stranded. With 30, the call is 2:45, the 50th reaches the Gym at 2:58, and it's "Taken by the 40th". Should a later call be used when the first one clashes?
4. **The listed call can be well before the latest that works.** README.md names this gap. The 60th has Lunch at Lakeside, 12:00 to 1:00 PM, and Tea there, 1:45 to 3:00, sheltered in the Boathouse. For rain at 1:15, Tea says "Call by 1:00 PM". With only 10 minutes' warning it says 1:24, and the class is still on time. An officer who has let 1:00 go by isn't told that she has 24 minutes left. Should the later call be shown as well?
5. **A class that can't quite be on time gets no call, and is far later than it need be.** The 60th has a Toast in the Rose Garden, 4:00 to 4:30 PM, and Tea there from 4:30, sheltered in the Gym. The radar gives 45 minutes. For rain at 4:35, the call is 4:03 and the class is on time. For rain at 4:30 there's no call, so it sets off as the rain starts and is 32 minutes late. Leaving at 4:00 would have made that 2. Should the least late call be listed?

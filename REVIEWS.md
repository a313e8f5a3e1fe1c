# Reviews

## 2027-01-08, of e91f637

**No bug was found.** Seven things are left for the owner to decide, below.

### What was tried

In the built page, in Chromium:

- Sharing: the plans of the ticket's cases 4, 5 and 7, an overfull hall, one class handing over to another, and dragging a ticked gathering and its umbrella.
- Calls: back-to-back gatherings in one tent, a class that's too late for its gathering, and both ends of the day.
- Saving: two tabs editing and adding at once, Start over and Undo, Ctrl+Z behind the form, an old plan, a damaged one, full storage, and odd names and numbers.
- Both kinds of sheet as PDFs, and the form at a phone's width. With 84 ticked gatherings, the Any rain sheets took 2 s, and all the offers 7 s.
- 24 random plans, some with extreme numbers. Nothing panicked, and none of the 14 offers that were taken stranded another class or changed a box.

In a test that isn't committed, 400 random plans were each played in 15 rains, with and without ticks. No tick changed a move or a call, or stranded a class. No stay without troubles had more people than seats, and only stranded classes were found on a lawn in the rain.

### For the owner to decide

These follow the rules as they're written, or were known, but could hurt. The worst is first. Classes have the sample's numbers, and the radar gives 30 minutes.

1. **A reload puts the radar warning back to 30 minutes, which can give an all-clear.** In the sample, take Any rain's three offers, and choose 15 min. All six classes are listed as stranded. Reload, and it says "Nobody is stranded, whenever it rains". The This weather sheets don't say which warning they assume. Should the warning be saved?
2. **Rounding the rain down can ask for a call before the radar shows it.** Take the same three offers, so that nobody is stranded. For rain at 3:17 to 3:19 PM, the sheets say to use 3:15, when the 60th's Tea is called at 2:46 and goes from the Lodge straight to the Boathouse. But the radar shows that rain at 2:47 or later, and the class left for Lakeside at 2:46. The rules, run for 3:17, strand it by a minute. The 40th at Lakeside from 3:00 to 5:00, sheltered in the Library, is also safe at every start, and 3 minutes late for rain at 3:16. Should the minutes between starts be checked, or the sheets warn of this?
3. **A suggestion can strand a class in another rain,** and doesn't say so. The 25th has a Picnic on the Green, 3:00 to 6:00 PM, with no shelter. The 5th is in the Gym, 2:00 to 6:00. The 10th has Lunch in the Orchard, 1:00 to 3:30, sheltered in the Commons. With rain at 5:00, Trouble suggests the Commons. Take it, and the 10th, which was safe in every rain, is stranded for 9:00 AM–3:25 PM.
4. **A class that hasn't arrived counts against a shared hall's seats.** The 5th has Games on the Playing Field, 2:00 to 3:15 PM, sheltered in the Gym. The 25th has Lunch in the Commons, 1:00 to 3:00, and a Panel in the Gym, 3:00 to 5:00, which it reaches at 3:15. Games and the Panel are ticked, and it rains at 2:30. The 5th is stranded, with "There are 460 people with the 25th, and the Gym seats 400", though the map never has more than 250 there. Should seats be kept for a late class?
5. **The sheets leave out two warnings.**
   - Drivers only hear of a trouble that comes with a move. The 50th has a Reception in the Rose Garden, 3:00 to 4:00 PM, sheltered in the Playhouse, and stays on for Dinner until 6:00, with no shelter. Rain at 5:00 strands it, but its sheet shows no trouble, and its Any rain sheet says to keep to the fair moves. The officer's pages do name the Dinner.
   - Two ticked gatherings whose venue is the Gym have no call, so nothing printed says "Shared with" for the caterers.
6. **A tab that's been open since before the box was added drops every tick.** Tick both gatherings of the ticket's case 2, and then change a pace in the old tab. Both classes are stranded again, with no message.
7. **An offer can keep a hall overfull for longer.** The 25th and the 60th are in the Gym, 2:00 to 6:00 PM, and the 40th has a Talk there, 4:30 to 6:00, all ticked. The 40th has Lunch in the Rose Garden, 3:00 to 4:00, with no shelter, and is offered the Library. With rain at 3:30, that has the Gym 10 seats over from 4:11, and not from 4:18.

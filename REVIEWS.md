# Reviews
Of the bugs below, 1, 2, 4, 5 and 6 have been fixed. README.md gives all the rest as known limits.

## 2027-01-08, at 47b97ad
I ran about 2,000 journeys on up to 30 coasts, with fixed settings or with a control changed every few seconds, and about 2,400 more on the first coast with fixed settings. I watched the loads, the logs, wading, the boats, the stern rope, the chock, the rests and the captions. On the page I tried windows from 320 to 1280 wide, pausing, skipping, changing coast twice, losing the GPU, zooming, the end of the feast and random clicks, all on the software GPU.

Nothing panicked, and I saw no proved rule broken. Of 1,400 journeys, all got home, either by themselves or once they were given all the help. The teams that the caption asked for moved the house whenever I tried them. No more than eight logs bore at once.

Each case below is on the first coast, with the usual settings unless it says otherwise. Settings hold from the start.

### Bugs, worst first
**1. A boat that's already towing is said to be coming.**
- Input: Rain 10, Ox teams 4, Boats 1, Tide −0.2 m. Watch from 125 s, when the house grounds at about 88.7 m.
- Right: "The house is going nowhere. It needs more boats." should stay up, or give way to something true when a crest moves the house. README.md says that the caption is true.
- Seen: about every 5 s it says "The boats are coming to take the ropes." for a second or less, 13 times in one minute. The only boat has been on its line since 88 s, and is pulling with its whole 25 kN. No other is coming, so the viewer is told by turns to wait and to add a boat. Rain 7, Boats 1 and Tide −0.3 m do the same.

**2. On a phone that's held sideways, the panel hides the cutaway.**
- Input: a window of 667 by 375. Look at 10 s, and in the flood at about 122 s.
- Right: the logs, the golden roots and the blue glow can be seen, since they're what SPEC.md is about.
- Seen: the panel takes the lower 239 of the 375 pixels. The gauges and the band lie across the house, and the logs, the oxen, the roots and the glow are all but blacked out behind it. At 844 by 390, the gauges and the band cover most of the roots and part of the oxen. Also, upright at 320 by 568, the window's edge cuts off the end of "Log spacing 1.0 m".

**3. The number of teams that's advised changes with each wave.**
- Input: Rain 1, Log spacing 1.0 m, Tide −0.7 m. Skip ahead eight times, which leaves the house held fast on the far shore, at about 149 m. Set Tide to −1.2 m, and wait 30 s.
- Right: one number, since the house doesn't move at all. README.md says that the advice for a stalled house doesn't come and go with the waves, unless a crest really moves it.
- Seen: it goes back and forth between "4 ox teams would free it" and "5 ox teams would free it", about a dozen times in the next 30 s.

**4. A log that has just been laid can hang in the air.**
- Input: touch nothing, and look at the log ahead of the bow at 10.5 s. For one that stays, set Rain 5, Ox teams 2 and Log spacing 1.3 m, and zoom in once the house is held fast on the far shore, at 171 m.
- Right: a loose log that nobody carries lies on the ground.
- Seen: it floats ahead of the skids, 38 cm above the ground in the first case, and 30 cm for as long as the house stands in the second. A log is 56 cm thick. The untouched journey has one 47 cm up at 65 s.

### For the owner to decide
- **A log that's ahead of the bow can bear weight, and not just briefly.** With Rain 9, Ox teams 1 and Log spacing 2.8 m, the house sticks at 47 s. A log whose middle is 28 cm past the bow then reads 1,600 kg for good, and has its own roots, though the skids' tip only grazes its side. The untouched journey has one at 1,890 kg, at 44.7 s. The ticket counts a log that's laid ahead as bearing nothing. But the figure is the simulation's true load, and the ticket also says that no journey may change.
- **The flood's caption can change too fast to read.** With the tide held at −0.6 m, it swaps between "The sea will come no closer" and "The water takes up the load" nine times from 97 s to 122 s, twice within 0.6 s. In another journey one stood for 0.05 s. README.md gives a caption no least time, and only the slope's is kept from coming straight back.
- **The logs' figures often miss Ground by 100 kg,** as README.md allows. Untouched, at 10.5 s, they add up to 9,900 under "Ground 10,000 kg". A viewer who checks the sum isn't told that they're rounded.

## 2027-01-08, at bdcf93b
A second look at the same code, so all of the above still stands. I ran the first 1,000 coasts untouched, 4,000 journeys with up to three changes of settings, and about 4,000 on five coasts with every rain and log spacing and one to four teams. I measured the real gaps between the logs, how long a house stands with no advice, how long each caption lasts, how long the tide and the helpers take to come, and the grade of all 65,536 coasts. On the page I looked closely at the feast, and tried windows from 737 to 3440 wide, zooming out, a hidden tab, the tide's switch, and using the buttons in a pause, all on the software GPU.

Nothing panicked. Every untouched journey got home, in 263 to 287 s, and the tide always arrived. I didn't try the proved rules again.

Each case is on the first coast, with the usual settings unless it says otherwise. Settings hold from the start, and all three bugs were seen on the page.

### Bugs, worst first
**5. A house can be stuck for over two minutes with no advice.**
- Input: Rain 2, Ox teams 2, Log spacing 1.4 m. Watch from 293 s, when the house stops on the far climb at 170.2 m.
- Right: a few seconds after the oxen try again at 306 s, "The house is held fast. 3 ox teams would free it." comes up and stays. README.md says that if the house sticks, the caption says what would free it. A third team does free it as soon as it has the ropes.
- Seen: the house goes 5 cm in 139 s, and the oxen strain at it and stand easy nine times. The caption takes turns between "The far shore's oxen and neighbours take the ropes for the last climb" and "The oxen stand easy for a moment, and then they'll try again", so the viewer is led to wait. The advice first comes at 432 s, and then blinks off twice in half a second, though the house goes less than a millimeter.
- It depends on just where the house stops. Rain 4 and Ox teams 2 give 86 s. Of the 4,000 or so fixed settings, 13 gave 45 s or more, all with two teams on the far climb, and the longest was 166 s.

**6. At the curanto, the children and the dog run through the fire.**
- Input: skip ahead seven times, and look at the pit 29 s later. It's plainer zoomed in, and shows in the untouched journey at 310 s too.
- Right: they pass in front of the pit or behind it. SPEC.md asks for capable people and well-tended animals.
- Seen: their feet are on the ground in front of the pit, but the embers, the stones and the food are drawn over their bodies. A child's legs stick out under the fire and its hat above the mussels, and only the legs of the dog can be seen. Their run takes them back and forth across the pit all through the feast.

**7. Close logs aren't laid at the spacing that's set.**
- Input: Log spacing 1.0 m. Look at 40 s.
- Right: the logs are about 1.0 m apart, as the slider reads, and the house waits for the porters if it has to. That's what README.md says of close logs. At this spacing eight bear the house on its old site.
- Seen: the house does wait, but every other gap is half as wide again. From stern to bow they're 1.03, 1.55, 1.03, 1.56, 1.03, 1.56 and 1.03 m, so the logs and their roots come in pairs. Six logs bear 1,500 to 1,800 kg each. With six teams, four gaps in five can be over 1.5 m. The usual 1.7 m has some of 2.2 m, and 2.4 m is kept with three teams.

### For the owner to decide
- **28 of the 65,536 coasts are just over 30% steep,** though README.md says that none is. The first is the 534th, with 30.1% in the channel at 141.5 m, and the steepest has 30.3%. No viewer would notice. But the test "no coast is steeper than the rules allow for" fails when it's given seed 534, so it could turn the gate red if it ever draws such a seed.
- **A halt takes the keyboard's focus off Heave!,** since it disables the button, and doesn't give it back. Someone who was pressing it from the keyboard has to find it again after each halt.

# Reviews

## 2027-01-08, at 47b97ad
I ran about 2,000 journeys on up to 30 coasts, with fixed settings or with a control changed every few seconds, and about 2,400 more on the first coast with fixed settings. I watched the loads, the logs, wading, the boats, the stern rope, the chock, the rests and the captions. On the page I tried windows from 320 to 1280 wide, pausing, skipping, changing coast twice, losing the GPU, zooming, the end of the feast and random clicks, all on the software GPU.

Nothing panicked, and I saw no proved rule broken. Of 1,400 journeys, all got home, either by themselves or once they were given all the help. The teams that the caption asked for moved the house whenever I tried them. No more than eight logs bore at once.

Each case below is on the first coast, with the usual settings unless it says otherwise. Settings hold from the start.

### Bugs, worst first
**1. A boat that's already towing is said to be coming.**
- Input: Rain 10, Ox teams 4, Boats 1, Tide −0.2 m. Watch from 125 s, when the house grounds at about 88.7 m.
- Right: "The house is going nowhere. It needs more boats." should stay up, or give way to something true when a crest moves the house. README.md says that the caption is true.
- Seen: about every 5 s it says "The boats are coming to take the ropes." for a second or less, 13 times in one minute. The only boat has been on its line since 88 s, and is pulling with its whole 25 kN. No other is coming, so the viewer is told by turns to wait and to add a boat. Rain 7, Boats 1 and Tide −0.3 m do the same.

**2. On a phone that's held sideways, the panel hides the cutaway.**
- Input: a window of 667 by 375. Look at 10 s, and in the flood at about 122 s.
- Right: the logs, the golden roots and the blue glow can be seen, since they're what SPEC.md is about.
- Seen: the panel takes the lower 239 of the 375 pixels. The gauges and the band lie across the house, and the logs, the oxen, the roots and the glow are all but blacked out behind it. At 844 by 390, the gauges and the band cover most of the roots and part of the oxen. Also, upright at 320 by 568, the window's edge cuts off the end of "Log spacing 1.0 m".

**3. The number of teams that's advised changes with each wave.**
- Input: Rain 1, Log spacing 1.0 m, Tide −0.7 m. Skip ahead eight times, which leaves the house held fast on the far shore, at about 149 m. Set Tide to −1.2 m, and wait 30 s.
- Right: one number, since the house doesn't move at all. README.md says that the advice for a stalled house doesn't come and go with the waves, unless a crest really moves it.
- Seen: it goes back and forth between "4 ox teams would free it" and "5 ox teams would free it", about a dozen times in the next 30 s.

**4. A log that has just been laid can hang in the air.**
- Input: touch nothing, and look at the log ahead of the bow at 10.5 s. For one that stays, set Rain 5, Ox teams 2 and Log spacing 1.3 m, and zoom in once the house is held fast on the far shore, at 171 m.
- Right: a loose log that nobody carries lies on the ground.
- Seen: it floats ahead of the skids, 38 cm above the ground in the first case, and 30 cm for as long as the house stands in the second. A log is 56 cm thick. The untouched journey has one 47 cm up at 65 s.

### For the owner to decide
- **A log that's ahead of the bow can bear weight, and not just briefly.** With Rain 9, Ox teams 1 and Log spacing 2.8 m, the house sticks at 47 s. A log whose middle is 28 cm past the bow then reads 1,600 kg for good, and has its own roots, though the skids' tip only grazes its side. The untouched journey has one at 1,890 kg, at 44.7 s. The ticket counts a log that's laid ahead as bearing nothing. But the figure is the simulation's true load, and the ticket also says that no journey may change.
- **The flood's caption can change too fast to read.** With the tide held at −0.6 m, it swaps between "The sea will come no closer" and "The water takes up the load" nine times from 97 s to 122 s, twice within 0.6 s. In another journey one stood for 0.05 s. README.md gives a caption no least time, and only the slope's is kept from coming straight back.
- **The logs' figures often miss Ground by 100 kg,** as README.md allows. Untouched, at 10.5 s, they add up to 9,900 under "Ground 10,000 kg". A viewer who checks the sum isn't told that they're rounded.

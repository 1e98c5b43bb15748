# Who Carries the House

On Chiloé, neighbours gather for a *minga* to move a whole house. This is one, seen from the side, with the ground and the sea cut open into 100,000 grains. Oxen draw the house down a hill and through a bog, on logs that porters carry from back to front. Its weight branches through the soil as golden light. On the beach the flood takes the load, and the gold melts into blue. Boats tow it over the channel, more neighbours haul it up the far shore, and the day ends with a *curanto*. That takes about five minutes, and then another family's house sets out on another coast.

    stet run    # serves it at http://127.0.0.1:8080, for a browser that has WebGPU
    stet prove --thorough && stet test --thorough --scripts

## What you can do
- Set the **rain**, the **ox teams**, the **log spacing** and the **boats**. Rain softens the ground. Close logs sink less, but the house may have to wait for the porters. If it sticks, the caption says what would free it.
- Watch the oxen's **effort** and **breath**, and spare them with more teams or closer logs. If a team runs out of breath, they all halt to drink.
- Read **what each log bears** in the band, and see how closer logs share the weight.
- Hold the **tide** where you like, or let it run. If you turn it against the flood or the ebb, the caption says which way it's going.
- Call **Heave!**, and the neighbours put their shoulders to the house. Where it would run away, two stay on the stern rope.
- Press the ground, and the roots arch round your finger. Press the sea to stir it. A mouse's main button, a finger or a pen will do, and other buttons leave the picture and the hint alone.
- Scroll or pinch to zoom. A tall window, such as a phone's, keeps the house large, and needn't show all who pull.
- On a small phone the sliders are behind the **Settings** button. That's any window up to 480 px high, or up to 624 px if it's no more than 736 px wide.
- With a keyboard, Tab to the picture. + and − zoom, and the arrows move a view that's zoomed in. Hold Space to press, and the arrows move your finger.
- Pause, skip to the next chapter, or go to another coast. Skipping runs the same simulation, rests and all, so it won't get you out of the mud.

## Its rules
The proofs are of the whole numbers in site/src/rules, of how each tick of the minga calls those rules, of the list of the logs' loads, and of a few things that the caption says. They don't rule out a crash. They stop short of how hard the ground and the water push, where the logs lie, where anyone walks, the other captions and the picture. The known limits are listed below.

The simulation *marks* who is hitched, towing, heaving or holding the stern rope, and chooses a *pace* for them, which is zero when they're to wait. It's only tested that the teams and boats that you set do come, are marked and are counted, and that they go and stop when they should.

A *generated journey* is a test on a random coast, in which the viewer changes every setting up to six times, and may call Heave! each time. Most are looked at six times a second.

**Ground and water together carry one house.**
- Proved: whenever anything holds the house up, the two shares add up to exactly 10,000 kg. Each log's share and the water's are in proportion to their pushes, to within a kilogram, and what doesn't push carries nothing. The shares are scaled to that sum, so this says nothing of how large the pushes are.
- Only tested: at rest, the pushes themselves come to one house within 2 kg, and each share is within 3 kg of its push. That's tried by halting the house every two seconds from the hill to its new site, on rolling and lashed logs, and in generated journeys. The lift is compared with the water that's displaced, and the page's band is read back. While the house bobs, the band shows just the proportions.

**The band shows what each log bears.** Its gold has a piece for each log that bears weight, from stern to bow, as wide as that log's share. A row beside it gives their loads in the same order. A lashed log counts like any other, and one that bears nothing has no piece and no figure. What the bare skids bear is no log's, so it's a hatched piece after the logs', and its figure is given apart from theirs.

Figures are to the nearest 100 kg, except that a load of under 50 kg is given as 100, since 0 would say that there's none. Water is what Ground leaves of 10,000 kg, so nearly all of the house is given as 9,900. Each log's figure is rounded by itself, so the row needn't add up to Ground exactly.
- Proved: a figure is a round hundred that's less than 100 kg from its load, and is 0 only for no load. Those for Ground and Water add up to 10,000 kg.
- Proved: each log that's found to bear weight is listed once, with its own share, from stern to bow. Nothing else is listed, and the loads never come to more than the ground bears.
- Only tested: finding which logs bear, at every tick of generated journeys. One that's laid up to 30 cm ahead of the bow may already bear, and then it has a figure. The pieces, the row and the skids' figure are read back from the page. Eight figures fit windows 320, 390 and 1280 wide, and no control moves as logs come and go. No more than eight logs have been seen to bear at once, and more would get smaller figures.

**A log lies on the ground,** or is sunk in it, unless it's carried, racked or lashed. There's no more than 5 cm of air under it, though one that's just been let go has half a second to get there. This is only tested, at every tick of generated journeys.

**No weight is lost on the way down.**
- Proved: each layer of grains carries just what the one above it does.
- Only tested: the top layer gets the ground's share, under the logs, and in the loads that are sent to the GPU each grain passes on what it's given.

**The house moves only by pulling, slope or current.**
- Proved: it never jumps, and gains no more speed than those can give. Without them, a house at rest stays put. Going forward, it has the ground's whole grip against it. Adrift, it tends to the speed of the current.
- Proved, on dry land: it never starts to roll back, and once it's at rest it stays put while the pace is zero. It never speeds up past the pace, to within 1 mm/s, and if the pace drops, it slows too.
- Proved: the slope and the grip are the sums of each load times the grade and the friction under it. The grade is the coast's own at that spot, up to 30%, and the current is the sea's, up to 0.8 m/s. No hill draws the house up itself. Lashed logs and bare skids drag with 40% of their load.
- Proved: a tick of the minga moves the house by these rules and in no other way, on its own coast and sea, whenever anything holds the house up. Nothing rolls from the handover on the near beach until the far shore's porters can reach the house. Only those who are marked as hitched, towing or heaving count. That's never more teams or boats than you've set, and no neighbours unless a shout is still running.
- Only tested: where the house touches the ground, when that handover comes and how far the porters can wade, that the logs do roll at other times, how hard a log rolls, and how long a shout lasts. The rules let the stern rope and the chock hold with up to 40% of what the ground bears, whether or not anyone has the rope. A house that's afloat can drift back on the flood, at about 0.1 m/s.

**What holds the house back can be seen.** Whenever the slope would run away with it, at least two grown-ups have the stern rope, before, during and after a shout. They keep it for 1.5 s longer, so as not to drop it each time that the slope and the grip take turns. Otherwise all eight push at a shout, as they do for a house that's held fast.
- Proved: until the house is home, two or more grown-ups are marked as having the rope in every tick in which the slope beats the grip. Only those who are marked as heaving count as pushing, and nobody can have both marks.
- Only tested: they're behind the stern and in view in a wide window, and the rope is drawn from the stern to their hands, even if you've zoomed in and can't see them. The 1.5 s and the eight are only tested too.
- Only tested: while the house stands on loose logs and the slope would roll it back, one wooden chock lies against the downhill side of a log that bears it, and at other times there's none. Standing means going less than 2 cm/s.

**More help can always free it.**
- Proved: six teams that are on the ropes and walking will start it from rest, and so will three boats, on any grip up to that of bare skids, any grade up to 30% and any current up to 0.8 m/s. The rules know the fewest teams that would start it. The teams that they advise, and the boats that they count as enough, bring it up to 2 cm/s if they're to walk and its footing stays the same. On dry land, any mix of helpers speeds it up toward their pace exactly when they can beat the grip and the slope.
- Only tested: it goes on once it has started, though the oxen tire. No coast is steeper than 30.3%, and the teams that the caption asks for do get the house to 2 cm/s. Its number allows for rain that has yet to soak in and a tide that has yet to fall, and counts on no help from the waves, so fewer may do. After any generated series of settings, all the help gets the house the whole way home.

**The oxen tire.** Every team on the ropes has the same *effort*: the pull that's being given, as a percentage of the most that all who pull or push could give. Any other team's is 0. Each team has its own *breath*, from 0 to 100, and starts with 100. It loses one a second for every five points of effort over 40, and gains one for every five under. Nothing else changes it, and a team with any left is as strong as ever.
- Proved: each tick changes every team's breath by that rule, on both shores, so it never comes back faster than 8 a second. Effort is counted to a hundredth of a percent.
- Only tested: every team starts with 100.

**The oxen are rested.** When a team on the ropes has no breath left, all are *halted*, for 12.5 s at most. When they've pulled for 4 s at a house that stays still, they *stand easy* for 10 s. They try again at once if another team takes the ropes or Heave! is called, and keep trying while a shout lasts. If the house is still stuck when the shout ends, they stand easy then. A rest costs the house its speed, so it may need more help afterward.
- Proved: nothing is pulled in a tick that a team on the ropes began with no breath, or while the oxen are halted or standing easy.
- Proved: a halt begins just when a team on the ropes has no breath, and overrides standing easy. It ends just when every team that's set has its full breath, none is set, or the house is handed to the boats or is home. No shout runs in it.
- Proved: the rule for standing easy counts out the 4 s and the 10 s, and lets nobody stand easy during a shout or when a team has just come. That a journey follows this rule is only tested, at every tick of generated journeys.
- Proved: a house is said to be held fast only once it has stalled. A rest doesn't count toward a stall, and doesn't end one unless the house moves. A stall takes 2 s, but that timing isn't proved.
- Only tested: the 12.5 s, that a halt stops a house on dry land, that Heave! is disabled in a halt, and the captions.

**A stuck house's caption says what would free it.** Creeping at under 2 cm/s isn't moving. Once all the teams that are set have strained in vain and stand easy, the house is said to be held fast, and more teams are named. That comes after 2 s if they can't start it at all. It stays up through both kinds of rest, and in a halt it adds that the oxen are resting. It goes when the house moves, or when the teams that are set have become enough, because you've added some, dried the ground, moved the tide or closed up the logs. If the going eases just as a try ends, it stays until the next. In a swell, a crest that really moves the house may take it down for a few seconds.
- Proved: teams that begin to stand easy at a stalled house are remembered as too few, until the house moves, is no longer theirs to move, or they fail again. While you've set from one team up to that many, the caption is the advice, unless the going is judged to have eased since.
- Proved: the number that's advised is more than you've set.
- Only tested: that judgment, which looks for drier ground, a higher sea, and closer or unlashed logs. The house has always stalled by the time that they stand easy, the number is never over six, and after a change of settings the advice stays unless the teams are enough.

**Their work can be seen.** This is only tested.
- Below 50, a team hangs its heads and its breath steams, more so as it tires. In the shallows it keeps its muzzles above the water.
- Resting oxen are on slack ropes. In a halt they stay yoked, and each team on the ropes drinks from a pail that a drover holds. The pails take a second to come and to go.
- A phone's view widens a little for the first team's steam and pail, unless that team is out on a long rope.
- While any team is on the ropes, the panel shows the effort, averaged over the last second, and the lowest breath among them. No control moves when those come or go.

**The oxen take the house to the water.** On the near shore they keep the ropes, and the porters keep laying logs, until one of these is true, however many teams there are:
- The front of the house is within 5 m of the water's edge, or of where a rising tide will bring that edge.
- The house has reached its waiting place on the flat. If the tide is held low, the boats fetch it from there.

Until then every team can pull, between rests. One that's added has to walk up first, and the others don't stop for it. Where the beach is too short for one file, the fourth to sixth teams form a second behind it. A change of tide may send teams to new places, and each pulls again once it's there. If the tide falls away from a house that's more than 2 m short of its waiting place, the oxen take the ropes again, and follow the water until it stops. All this is only tested.

**Everyone is looked after.** This is only tested. No grown-up wades deeper than 1.1 m, and the children and the dogs stay above the reach of the tide. No boat has less than half a meter of water under its middle, though in a downpour a sudden ebb can make a keel brush the flat. The far shore's oxen end the day at their hay. The tide is sped up hundreds of times, so it waits for stragglers.

**Nobody walks through the fire.** Whoever passes the curanto's pit is in front of it and drawn over it, or behind it and drawn under it. The children and the dog play in front, and the grown-ups eat behind. A team and its drover keep to the side that they're on until they're past the table, so one that's called up there pulls from behind. This is only tested, on the shapes that are drawn, in fixed and generated journeys, and for the table just in fixed ones.

**Each helper can be made out.** This is only tested, on the shapes that are drawn, in fixed and generated journeys.
- On both shores, every team that pulls is drawn yoked and on a rope, clear of the others.
- Every boat that pulls is on a towline that leads forward, and no other is. Each has a lane of its own, so when two pass, one is smaller and farther off.
- Every neighbour who heaves has a hand on the house, or on the one in front.
- In a wide window, the camera draws back to take in all who pull, even on a long rope. It takes a few seconds to get there.

**The dolphins keep clear of the sea bed.** No part of one is drawn in the ground, on any coast or at any tide. The three swim laps of the channel, and come up in turn. As the tide falls their laps draw in, from 30 m long to 18 m, and they dive only as far as there's room. They never jump or vanish, and they keep the tow company. This is only tested, on the shapes that are drawn, in fixed journeys and on generated coasts, times and tides. They take no notice of loose grains that your finger pushes up.

**A phone shows the cutaway.** The house, its logs and 40 px of the roots or glow under them are clear of the words, the panel and its shade, until you open Settings or zoom. The caption and the band stay in view, and no words are cut off. This is only tested, as each chapter begins, in eight windows from 320 by 568 to 932 by 430. Taller windows have the whole panel, which in one of about 360 by 640 can leave less than 40 px.

**The caption is true.** It goes as soon as it stops being true, and never tells you to wait for help that's already at a stuck house.
- Proved: the slope's caption speaks of the stern rope only while someone is marked as having it. Once it has gone, for whatever reason, it doesn't come back for 3 s. That the one in its place is true, and that it's shown on the hill at all, are only tested.
- Proved: "The far shore's oxen and neighbours" are said to take the ropes only on the far shore, and only while a team is marked as hitched. While teams are set there and none is hitched, the caption says that the oxen are on their way, unless it tells of a shout or of a house that's held fast.
- Proved: the house is said to be "held fast" only while it's going less than 2 cm/s, forward or back.
- Proved: boats are said to be coming only while fewer are marked as towing than you've set, and more are asked for only when none is still to come. Oxen are said to be on their way, or taking up the ropes, only while fewer teams are marked as hitched than you've set.
- Only tested: when a house has been still for 2 s with all its boats towing, more are asked for if those couldn't get it to 2 cm/s within 2 s in a calm. A crest only takes that down by really moving the house.
- Proved: it's never said to be "up to the slope and the neighbours" while the logs are lashed, when Heave! is disabled.
- Only tested: the advice for a stalled house doesn't come and go with the waves, unless a crest really moves the house. If no teams are set and the house is too deep for the neighbours, or soon will be, the caption asks for oxen, and says how many once there's a team.
- Only tested: which way the oxen are going, and every other caption. They're on their way down, unless a rising tide has sent them back up to shallower water. story.tests says what each caption has to mean, and fails on one that it doesn't know. That's checked in generated journeys, and at every tick while the oxen and boats are sent away and called back.

The page's tests look in the picture for the house, logs, chock, roots, glow, people, oxen, steam, pails, boats, dolphins, rain and feast, work each control, use the keys, right-click, and pinch with two simulated fingers. They use a software GPU. It hasn't been run on a real one, or on a real touch screen.

## Known limits
- Gaps between logs can be about 0.6 m wider than the setting.
- The number of teams that's advised can change with the waves.
- A log just ahead of the bow may bear weight.
- The logs' figures needn't add up to Ground.
- A caption has no least time, so it can change too fast to read.
- A halt takes the keyboard's focus off Heave!, and doesn't give it back.
- A few coasts reach 30.3%, where the rules count the grade as 30%.

## The code
It's all in site/src.
- rules/ has the weight and its figures, the motion, and the oxen's breath and rests, in whole numbers, and most of what's proved.
- land/ has the seeded coast and the tide.
- minga/ has the simulation, which needs no GPU. Start with minga.stet.
- picture/ draws it, starting from picture.stet. The grains move on the GPU and show the load, but they don't push back: the house rests on a simpler ground of springs.
- app.stet, session.stet, panel.stet and hand.stet are the page.

The page uses Stet's look, icons, tooltips, popover and extra/gestures. It leaves out extra/zoomable, which would enlarge the canvas's pixels and not move the camera, and extra/data_table, since the logs' loads are one line of figures with nothing to sort or select. Settings isn't a dialog's sheet, which would keep you from Heave! and the picture while it's open. It has no toasts, since a caption should stay for as long as it's true, and no shortcuts, since its few controls are all a Tab away and the picture's keys come from extra/gestures.

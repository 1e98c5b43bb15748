# Who Carries the House

On Chiloé, in southern Chile, neighbours gather for a *minga* to move a whole house. This page lets you watch one from the side, with the ground and the sea cut open into 100,000 grains, so that you can see what carries the weight.

Oxen draw the house down a hill and through a bog, on logs that porters carry from back to front. Its weight branches through the soil as golden light. On the beach the flood takes the load, and the gold melts into blue. Boats tow the house over the channel, more neighbours haul it up the far shore, and the day ends with a *curanto*, a meal cooked in a pit. That takes about five minutes, and then another family's house sets out on another coast.

## Run it
Run this from the project's top, and open http://127.0.0.1:8080 in a browser that has WebGPU.

    stet run

These two commands prove the claims and run the tests, which takes about a quarter of an hour.

    stet prove --thorough
    stet test --thorough --scripts

### Get the house stuck, and free it
1. As the page opens, set **Ox teams** to 1. On a small phone, tap **Settings** to find the sliders.
2. Press **Skip ahead**. The chapter is The bog, and the caption is "Logs sink in wet ground. Set them closer, and each has less to bear."
3. Press **Skip ahead** again. The house has stuck, and the caption is "The house is held fast. 2 ox teams would free it."
4. Set **Ox teams** to 2. The caption is "The oxen are taking up the ropes." A few seconds later the house moves on, and the caption about the logs is back.

### The controls
- You can set the **rain**, the **ox teams**, the **log spacing** and the **boats**. Rain softens the ground. Close logs sink less, but the house may have to wait for the porters.
- You can hold the **tide** where you like, or let it run.
- **Heave!** has the neighbours put their shoulders to the house for 8 s. It's disabled while the logs are lashed, while the oxen are halted, and once the house is home.
- You can pause, skip to the next chapter, or go to another coast, which keeps your settings. Skipping runs the same simulation for up to two minutes, rests and all, so it won't get you out of the mud.
- If you press the ground, the roots arch round your finger, and if you press the sea, you stir it. A mouse's main button, a finger or a pen will do. Other buttons leave the picture and the hint alone.
- Scrolling or pinching zooms. With a keyboard, Tab to the picture. Then + and − zoom, the arrows move a view that's zoomed in, and holding Space presses a finger that the arrows move.

## Its rules, and what's proved
The proofs cover the whole numbers in site/src/rules, how each tick calls those rules, the list of the logs' loads, and a few things that the caption says. They don't rule out a crash. They stop short of how hard the ground and the water push, where the logs lie, where anyone walks, and the picture.

The simulation *marks* who is hitched, towing, heaving or holding the stern rope, and chooses a *pace* for them, which is zero when they're to wait. The proofs go by those marks. It's only tested that the teams and boats that you set do come, are marked and are counted, and that they go and stop when they should.

Most rules are tested in fixed journeys and in *generated* ones. In those, a viewer on a random coast changes every setting up to six times, and may call Heave! each time. The page's tests work each control, use the keys, right-click and pinch. They also look in the picture for the house, logs, chock, roots, glow, people, oxen, steam, pails, boats, dolphins, rain and feast.

### The weight
**Ground and water together carry one house.**
- Proved: whenever anything holds the house up, the two shares add up to exactly 10,000 kg. Each log's share and the water's are in proportion to their pushes, to within a kilogram, and what doesn't push carries nothing. The shares are scaled to that sum, so this says nothing of how large the pushes are.
- Proved: each layer of grains carries just what the one above it does.
- Only tested: at rest, the pushes themselves come to one house within 2 kg, each share is within 3 kg of its push, and the lift matches the water that's displaced. While the house bobs, the band shows just the proportions.
- Only tested: the top layer of grains gets the ground's share, under the logs. In the loads that are sent to the GPU, each grain passes on what it's given.

**The band shows what each log bears.** Its gold has a piece for each log that bears weight, lashed or not, as wide as that log's share. The pieces run from stern to bow, and a row gives their loads in the same order. What the bare skids bear is a hatched piece after them, with a figure of its own. Figures are to the nearest 100 kg, except that a load of under 50 kg is given as 100, and nearly all of the house as 9,900. Water is what Ground leaves of 10,000 kg.
- Proved: a figure is a round hundred that's less than 100 kg from its load, and is 0 only for no load. Those for Ground and Water add up to 10,000 kg.
- Proved: each log that's found to bear weight is listed once, with its own share, from stern to bow. Nothing else is listed, and the loads never come to more than the ground bears.
- Only tested: the right logs are found, and the page shows their pieces and figures. Eight figures fit windows 320, 390 and 1280 px wide, and no control moves as logs come and go. No more than eight logs have been seen to bear at once, and more would get smaller figures.

**A log lies on the ground,** or is sunk in it, unless it's carried, racked or lashed. Half a second after it's let go, there's no more than 5 cm of air under it. This is only tested.

### The motion
**The house moves only by pulling, slope or current.**
- Proved: it never jumps, and gains no more speed than those can give. Without them, a house at rest stays put. Going forward, it has the ground's whole grip against it. Adrift, it tends to the speed of the current.
- Proved: on dry land it never starts to roll back, and once it's at rest it stays put while the pace is zero. There it never speeds up past the pace, to within 1 mm/s, and if the pace drops, it slows too.
- Proved: the slope and the grip are the sums of each load times the grade and the friction under it. The grade is the coast's own, up to 30%, and the current is the sea's, up to 0.8 m/s. No hill draws the house up itself. Lashed logs and bare skids drag with 40% of their load.
- Proved: whenever anything holds the house up, a tick moves it by these rules and in no other way. Nothing rolls from the handover on the near beach until the far shore's porters can reach the house. Only those who are marked as hitched, towing or heaving count. That's never more teams or boats than you've set, and no neighbours unless a shout is running.
- Only tested: the house touches the ground where it should, and the logs roll at all other times, harder in soft ground. How far the porters can wade and how long a shout lasts are only tested too. A house that's afloat can drift back on the flood, at about 0.1 m/s.

**The stern rope and a chock hold the house back.** Whenever the slope would run away with the house, at least two grown-ups have the stern rope, even during a shout. They keep it for 1.5 s longer, so as not to drop it each time that the slope and the grip take turns. Otherwise all eight push at a shout. The rules let the rope and the chock hold with up to 40% of what the ground bears, whether or not anyone has the rope.
- Proved: until the house is home, two or more grown-ups are marked as having the rope in every tick in which the slope beats the grip. Nobody is marked as both holding it and heaving.
- Proved: the slope's caption speaks of the rope only while someone is marked as having it. Once that caption has gone, for whatever reason, it stays away for 3 s.
- Only tested: the holders are behind the stern and in view in a wide window, and the rope is drawn to their hands even if you've zoomed in and can't see them. The 1.5 s and the eight are only tested too, and so is showing the slope's caption on the hill.
- Only tested: while the house goes less than 2 cm/s on loose logs, and the slope would roll it back, one chock lies against the downhill side of a log that bears it. At other times there's none.

**The oxen take the house to the water.** On the near shore they keep the ropes, and the porters keep laying logs, until the front of the house is within 5 m of the water's edge, or of where a rising tide will bring that edge. If the tide is low, they stop at a waiting place on the flat, and if it's held low, the boats fetch the house from there. If the tide falls away from a house that's more than 2 m short of that place, the oxen take the ropes again and follow the water.

Until they let go, every team can pull, between rests. One that's added has to walk up first, and the others don't stop for it. Where the beach is too short for one file, the fourth to sixth teams form a second behind it. A change of tide may send teams to new places, and each pulls again once it's there. All this is only tested.

### When it sticks
**More help can always free the house, and the caption says how much.** Creeping at under 2 cm/s isn't moving. The house has *stalled* once it has been urged on for 2 s and hasn't moved. The caption then says that it's held fast, and names more teams, as soon as those that are set can't start it at all, or have strained in vain and stand easy. That advice stays up through the oxen's rests, and in a halt it adds that they're resting. It goes when the house moves, or when the teams have become enough, because you've added some, dried the ground, moved the tide or closed up the logs. Waves only take it down if a crest really moves the house.
- Proved: six teams that are on the ropes and walking will start the house from rest, and so will three boats, on any grip up to that of bare skids, any grade up to 30% and any current up to 0.8 m/s. On dry land, any mix of helpers speeds it up toward their pace exactly when they can beat the grip and the slope.
- Proved: the rules know the fewest teams that would start it. The teams and the boats that they count as enough bring it up to 2 cm/s, if they're to walk and its footing stays the same.
- Proved: the house is said to be held fast only once it has stalled, and only while it's going less than 2 cm/s, forward or back. A rest doesn't count toward a stall, and doesn't end one unless the house moves.
- Proved: teams that begin to stand easy at a stalled house are remembered as too few, until the house moves, is no longer theirs to move, or they fail again. While you've set from one team up to that many, the caption is the advice, unless the going is judged to have eased. The number that's worked out for it is more than you've set.
- Proved: boats are said to be coming only while fewer are marked as towing than you've set, and more are asked for only when none is still to come. Oxen are said to be on their way, or taking up the ropes, only while fewer teams are marked as hitched than you've set.
- Only tested: a stall takes 2 s, and has always come by the time that the oxen stand easy. The going is judged to have eased if the ground is drier, the sea higher, or the logs closer or unlashed. After a change of settings, the advice stays unless the teams are enough.
- Only tested: the teams that the caption asks for are never more than six, and do get the house to 2 cm/s. That number allows for rain that has yet to soak in and a tide that has yet to fall, and counts on no help from the waves, so fewer may do. After any generated series of settings, all the help gets the house the whole way home, though the oxen tire.
- Only tested: when a house has been still for 2 s with all its boats towing, more are asked for if those couldn't get it to 2 cm/s within 2 s in a calm. If no teams are set and the house is too deep for the neighbours, or soon will be, the caption asks for oxen, and says how many once there's a team.

### The oxen
**The oxen tire.** Every team on the ropes has the same *effort*, which is the pull that's being given, as a percentage of the most that all who pull or push could give. Any other team's is 0. Each team has its own *breath*, from 0 to 100. It loses one a second for every five points of effort over 40, and gains one for every five under. Nothing else changes it, and a team with any left is as strong as ever. So more teams or closer logs spare them.
- Proved: each tick changes every team's breath by that rule, on both shores, so it never comes back faster than 8 a second. Effort is counted to a hundredth of a percent.
- Only tested: every team starts with 100. While any team is on the ropes, the panel shows the effort, averaged over the last second, and the lowest breath among them. No control moves when those come or go.
- Only tested: below 50, a team hangs its heads and its breath steams, more so as it tires. In the shallows it keeps its muzzles above the water.

**The oxen are rested.** When a team on the ropes has no breath left, all are *halted*. When they've pulled for 4 s at a house that stays still, they *stand easy* for 10 s. They try again at once if another team takes the ropes or Heave! is called, and keep trying until the shout ends. A rest costs the house its speed, so it may need more help afterward.
- Proved: nothing is pulled in a tick that a team on the ropes began with no breath, or while the oxen are halted or standing easy.
- Proved: a halt begins just when a team on the ropes has no breath, and overrides standing easy. It ends just when every team that's set has its full breath, none is set, or the house is handed to the boats or is home. No shout runs in it.
- Proved: the rule for standing easy counts out the 4 s and the 10 s, and lets nobody stand easy during a shout or when a team has just come. It's only tested that a journey follows this rule.
- Only tested: a halt lasts 12.5 s at most, and stops a house on dry land. Resting oxen are on slack ropes. In a halt they stay yoked, and each team on the ropes drinks from a drover's pail, which takes a second to come and to go.

### The caption
**The caption is true,** and goes as soon as it stops being true. If there's a choice, it tells first of a halt, then of what would free a stuck house, then of a shout, then of the slope, and otherwise of the chapter.
- Proved: "The far shore's oxen and neighbours" are said to take the ropes only on the far shore, and only while a team is marked as hitched. While teams are set there and none is hitched, the caption says that the oxen are on their way, unless it tells of a shout or of a house that's held fast.
- Proved: it's never said to be "up to the slope and the neighbours" while the logs are lashed.
- Only tested: the tide is said to go the way that it does, even if you turn it. The far shore's oxen are on their way down, unless a rising tide has sent them up to shallower water. Every other caption is only tested too, by meanings.tests, which says what each has to mean and fails on one that it doesn't know.

### The picture
These rules are all only tested.

**Everyone is looked after.** No grown-up wades deeper than 1.1 m, and the children and the dogs stay above the reach of the tide. No boat has less than half a meter of water under its middle. The tide is sped up hundreds of times, so it waits for stragglers. The far shore's oxen end the day at their hay.

**Nobody walks through the fire.** Whoever passes the curanto's pit or table is in front of it and drawn over it, or behind it and drawn under it. The children and the dog play in front, and the grown-ups eat behind. A team and its drover keep to their side until they're past the table, so one that's called up there pulls from behind. The table is only tried in fixed journeys.

**Each helper can be made out.** Every team that pulls is yoked and on a rope, clear of the others. Every boat that pulls is on a towline that leads forward, and no other is. Each boat has a lane of its own, so when two pass, one is smaller and farther off. Every neighbour who heaves has a hand on the house, or on the one in front. In a wide window, the camera takes a few seconds to draw back and take in all who pull, even on a long rope.

**The dolphins keep clear of the sea bed,** on any coast and at any tide. The three swim laps of the channel, keep the tow company, and come up in turn. As the tide falls their laps draw in, from 30 m long to 18 m, and they dive only as far as there's room. They never jump or vanish.

**A phone shows the cutaway.** A tall window keeps the house large, and needn't show all who pull. It widens a little for the first team's steam and pail, unless that team is out on a long rope. A *small phone* is any window up to 480 px high, or up to 624 px high if it's no more than 736 px wide, and has its sliders behind the Settings button. There the house, its logs and 40 px of the roots or glow are clear of the words, the panel and its shade, until you open Settings or zoom. The caption and the band stay in view, and no words are cut off. This is tried as each chapter begins, in eight windows from 320 by 568 to 932 by 430.

## Known limits
- Gaps between logs can be about 0.6 m wider than the setting.
- A log that's laid up to 30 cm ahead of the bow may already bear weight, and then it has a figure.
- Each log's figure is rounded by itself, so the row needn't add up to Ground.
- The number of teams that's advised can change with the waves.
- If the going eases just as the oxen's try ends, the advice stays up until their next.
- A caption has no least time, so it can change too fast to read.
- A halt takes the keyboard's focus off Heave!, and doesn't give it back.
- The steepest coasts reach 30.3%, where the rules count the grade as 30%.
- In a downpour, a sudden ebb can make a keel brush the flat.
- The dolphins take no notice of loose grains that your finger pushes up.
- A window that's just too tall to be a small phone, such as 360 by 640, can show less than 40 px of the roots.
- The page has only been tried on a software GPU, and not on a real one or on a real touch screen.

## The code
It's all in site/src, with each file's tests beside it.
- rules/ has the weight and its figures, the motion, and the oxen's breath and rests, in whole numbers. Most of what's proved is there.
- land/ has the seeded coast and the sea.
- minga/ has the simulation, which needs no GPU. Start with minga.stet, which has its state and the order of a tick. The steps are in its parts: tide.stet, stages.stet, helpers.stet, rests.stet and pace.stet. stall.stet says when the house is stuck and what would free it, and story.stet chooses the chapter and the caption.
- picture/ draws it, starting from picture.stet. cast.stet puts the figures in order from back to front, and procession.stet poses the neighbours and the oxen on the strip of land in strip.stet. The grains move on the GPU and show the load, but they don't push back, since the house rests on a simpler ground of springs.
- app.stet, session.stet, panel.stet and hand.stet are the page.

The tests share a few files of helpers. minga/journeys.tests runs journeys, and minga/meanings.tests judges captions. picture/viewing.tests and picture/sketch.tests look at the shapes that are drawn, and looking.tests opens the page and reads its pixels.

The page uses Stet's look, icons, tooltips, popover and extra/gestures. It leaves out extra/zoomable, which would enlarge the canvas's pixels and not move the camera, and extra/data_table, since the logs' loads are one line of figures with nothing to sort or select. Settings isn't a dialog's sheet, which would keep you from Heave! and the picture while it's open. It has no toasts, since a caption should stay for as long as it's true, and no shortcuts, since its few controls are all a Tab away and the picture's keys come from extra/gestures.

# The Same Water, Five Times

In this game, a river in the shape of a dragon runs from the mountains to the sea in two days, and its dams light the towns. You build dams, dig tunnels and make rain. Every hour a planner books the coming day's releases, so that water let go for breakfast at one dam may reach the next in time for supper. Keep the towns lit, and they grow.

Each bead in the river is a parcel of rain. It changes color at each turbine that it turns, and is gold after five. Towns glow with the power, and white plumes mark water that's spilled unused.

## Running it

You need Stet, and a browser that has WebGPU.

    stet run      # serves the game at http://127.0.0.1:8080
    stet prove    # proves the claims
    stet test     # runs the tests, many of them in Chromium

## A first game

1. **Pause.** Press P as soon as the river appears. The clock in the dock, below the map, reads "Day 1, 16:00".
2. **Read the key** under the chart called "Power booked". It shows 0 MWh for too few turbines, 0 for empty lakes and 2,854 for water saved. So the towns will go short, because the planner is keeping water back.
3. **Try Shoulder's site.** Point at the river halfway between the dams called Belly and Throat. Move along it until the advice above the map reads "Click to build Shoulder Dam, 16 hours from the sea. The plan would be 0 MWh short, against 2,854 now."
4. **Build it** with a click. The key now reads 0, 0 and 0, since the same water will work once more. Press Escape to close the dam's card.
5. **Follow the water.** Press F to go fast. Beads from the tail change color at each dam, and turn gold at Throat. About ten seconds later, on the evening of Day 2, a message says "The same water, five times! The first gold parcel has reached the sea."

The clock, the 2,854, the 0 that Shoulder leaves and the time of the first gold parcel all depend on when you pause. They're as shown if you pause within the first hour, which lasts two seconds. If you pause at 19:00, for example, the plan is about 4,000 MWh short, Shoulder leaves 600 to 700 of that, and the gold comes early on Day 3.

## How to play

- **Click the river** to build a dam. There are four to begin with.
- **Drag from a dam** to a lower bend to dig a tunnel. Its water falls farther and arrives sooner, but misses any dam in between.
- **Drag over the hills** to bring the nearest cloud and make it pour.
- **Click a dam** to open its card, where you can read about it, fill its tunnel or take it down.
- **Turn on "Spend it today"** in the dock to light today with water that would be saved for tomorrow.

P pauses, F goes fast, S works that switch, D opens the day book and ? opens the help. To play without a mouse, Tab to the map and point with the arrows. Press Space or Enter to click, or hold it to drag.

The dock's charts show the plan, and a card on the map tells the story of one ringed parcel. In a narrow window the dock scrolls sideways, and has an arrow at each end.

## The rules, and which of them are proved

The proofs about water and plans hold for any river that runs downhill, with any dams, tunnels and rain, and the others hold whatever the player does. A proof says nothing about a call that panics. Indexes, overflow and each `require` are checked at run time, wherever they aren't proved.

### Water

These rules are proved.

- **Every parcel of rain is stored, traveling or out at sea.** The parcels in the hills and lakes, in the rivers and tunnels, and at sea always add up to the number that have fallen. None is made up or in two places, and one only leaves the valley by coming to the sea, where just their number is kept.
- **Water moves one reach an hour.** Each parcel in a river comes to the head of the next stretch, or *reach*, and each in a tunnel to its outlet. There it waits in the lake or goes on, and it gains one turn if it goes through a turbine or into a tunnel.
- **A lake never holds more than it has room for,** and only a full one spills, in a plan or in the river.
- **A wet hill gives up some of its water each hour,** and never more than it has.

The clock, the weather and the count of gold parcels are only tested. So is how fast a hill seeps, since the plan, the river and their claims share one function for it.

### Plans

A plan books the 24 hours after this one. Unless the switch is on, it's *thrifty*, and saves water for tomorrow. These rules are proved, for one plan at a time.

- **The plan is always for the valley as it stands.** Nothing but rain has happened to the valley since it was made. Each hour, the dams do what it booked for that hour, and a new one is made.
- **The planner never books water before it can arrive.** By the end of any hour, a dam has released no more than was in its lake or has come to it. What comes in an hour is just what its own hill gives up then, and what left the reaches and tunnels next above it an hour before. Rain that hasn't fallen is never counted.
- **A plan fits its dams.** It books no more as minimum flow than the river is owed, no more than a turbine or a tunnel can take, and nothing for a tunnel that isn't there.
- **The real river can do what was booked, all day.** If the dams followed one plan to its end, and no more rain fell, each would release and keep just what it says. With more rain, each would still release just what was booked for power, and the extra would go to the minimum flow, the lake or a spill.

A planner that never made power would keep all of those, so these rules are only tested.

- **The plans are good ones.** The planner serves the greatest need first, times a release for the next dam's supper, and makes room before a flood. The day that its search has in mind is the one that's booked. It's a greedy search, so its plan isn't always the best.
- **A plan is made for the right hours' demand.** Until 23:00, it takes tomorrow's towns to be the size of today's.
- **No plan should take Chromium over a third of a second,** which is an hour at Fast. That goes for a new hour, the switch, something built and a site that's being tried. The search for today's best stops after a fixed amount of work, and never by the clock, so a plan is the same on any computer. The tests count steps, and not real time.

### The minimum flow

These rules are proved.

- **A dam owes its river three parcels an hour on the body, and one on a leg.**
- **The minimum flow comes ahead of power, for as long as there's water.** Each hour a dam first lets its river's minimum flow by, or all that it has if that's less. While less goes by, its lake and its tunnel are empty. A plan that leaves a river short books nothing but the minimum flow at that dam, up to and including the short hour.

These rules are only tested.

- **A river is only owed a minimum where it has a dam.** That water passes through the turbine, and makes a little power as it goes.
- **A dam sets aside one day's minimum flow for its own river, and no more,** even in a long drought. What's left goes to any dam below that would run short that day, if it can get there in time, and only then to power.
- **A dam that makes power never runs short within a day.** The proofs leave this open, since they let a dam count on a booking above it, which the next plan could withdraw.
- **A dam is *short* in an hour when it lets by less than its minimum flow,** so not before its first hour. The river just below it runs low, its label is marked, and its card says what the river is getting. Otherwise the card gives its next booked short hour, if it has one. The chart of releases marks every short hour.

### Spending it today

These rules are proved.

- **The switch starts off, and turns itself off at midnight.** Time does nothing else to it.
- **The switch never changes the hour that's under way.** Working it changes nothing but the switch and the plan. Before 23:00 it makes a new plan at once, which knows of all the rain so far. From 23:00 none of today is left to book, so the plan stays just as it was.
- **Spending never gives a river less than thrift would.** In each of its hours, a plan that spends gives every river at least the minimum flow that the thrifty plan does. That's checked on every call, and a plan that fails is dropped. With no hours to spend, the plan is the thrifty one.
- **A plan that spends never leaves today darker than thrift would.** Unless it meets all that full power could, it also meets at least as much as each of two quick, greedy ways to spend that costs no river, however soon the search stops. That too is checked on every call, by the planner's own sum of what's unmet, which is only tested.

These rules are only tested.

- **While the switch is on, the planner saves nothing from the rest of today,** up to and including 23:00. It draws the lakes down, by turbines and tunnels, to meet as much of that demand as it can, and still times the releases among those hours. The hours after midnight are planned as usual, with what's left, so turning it on at 23:00 changes nothing.
- **The thrifty plan stands unless a greedy way meets more of today,** and the better of those stands unless the search for today's best beats it.
- **Spending aims to come within 150 MWh of the best that the rain so far allows.** The minimum flow and the third of a second both come ahead of that, so no gap is guaranteed. Tests compare it with a slow model that may split a parcel, and which no real plan can beat.
- **What's set aside for a river isn't spent,** and can still show as water saved, unless a lake above is sure to replace it. That lake has to be able to spare it from two days of its own minimum, and have no tunnel that goes elsewhere.
- **The page follows the switch.** The switch and the dock's edge are lit while it's on, and the charts, the key, the remedy and a site that's being tried all show the new plan, even while the world is paused.

### Building

These rules are proved.

- **There are at most eight dams and three tunnels,** and one that's refused changes nothing.
- **Building takes no time.** Putting up or taking down a dam or a tunnel leaves the hour, its power, the towns, the day book, the switch and every other reach as they were, and each parcel stays in its reach.
- **A dam that has just been built isn't short,** even where a short one stood.

A world that refused every dam and tunnel would keep those, so where they may go is only tested. That a tunnel runs downhill is checked at run time, and tested for every one that may be dug. These rules are only tested too.

- **A tunnel may be filled or moved at once.** Its water goes back to the river at the dam, and keeps the power that it made.
- **The picture follows any building at once,** even while the world is paused. The beads and the lake there show where the water now is, and those beads then wait for the next hour.
- **Trying a site changes nothing.** Point at a site, or drag a tunnel to an outlet, and the advice says how many MWh short the booked hours would be once it's built, and how many they are now. That's renewed every hour, and when the world is paused. While it's paused, building there gives just the figure that was shown.

### The towns, and why they go short

In any hour, *full power* is what the dams would make with every turbine and tunnel full. *Possible power* is the most that they could make from the water that each has then, in its lake or arriving, with the minimum flow going by the turbine first. Demand above full power is *too few turbines*, the rest of it above possible power is *empty lakes*, and the remainder is *water saved* for later. Each bar of the power chart shows these three causes, and its key adds them up over the 24 booked hours.

These rules are proved.

- **The towns only grow or shrink at midnight.** They grow if 95% of that day's need was met, and shrink if under 75% was, between a smallest and a largest size. Each hour they want just what they forecast for it an hour before, even as they grow.
- **The three causes are never negative, and add up to exactly the unmet demand,** in this hour, in each booked hour and in each day of the book.
- **There's a remedy when under 95% of the need would be met.** It's about building if too few turbines is at least half of the shortfall, and otherwise it's to make rain. It never names a ninth dam or a fourth tunnel.

These rules are only tested.

- **An hour's power and its three causes are fixed as it begins,** so a dam that's taken down still counts until the next. The sums of power and demand are only tested too, with full and possible power counted parcel by parcel.
- **The remedy shows under the key, and goes by the booked hours.** It names what can still be built, or says that nothing can. Moving a tunnel doesn't count as digging one.

### The day book

The book opens from the dock, and the world runs on behind it. These rules are proved.

- **The book gains one row at each midnight, and at no other time.** It goes on top, and the others stay as they were, up to 30 in all.
- **Each day's rain equals what came to the sea, plus the change in what's stored or traveling.**

A book that counted no rain would keep those, so these rules are only tested, by adding up the same days from outside.

- **A row covers the hours from 00:00 to 23:00,** or from 16:00 on Day 1. It has the day's people, the percent met, what the towns then did, the MWh short by cause, and the parcels spilled and short hours of all the dams, even those since taken down.
- **A row's water is the change in the dock's count of parcels** from one midnight to the next, or from the opening. So parcels that run down the last reach at 23:00 come to the sea on that day, and so does rain that falls on the sea.

### The page

Everything about the page is only tested.

- **It passes on each click and key, and shows the world as it is.** Tests read its text and charts, and look for each kind of thing in the picture. After every event, they compare the charts' plan and a paused site's figure with fresh ones.
- **A finger that stays within 10 pixels of where it landed on the map has tapped.** A tap that opens a card never works anything on it, so a dam only comes down when "Take it down" is pressed on a card that was already open.
- **Labels and cards are in sight** in a window of 375 by 553, 568 by 320, 740 by 280 or more. Each label has a spot of its own near its dam, and an open card shows its name and all its buttons.

## Limits

- Nothing is saved, not even the day book, so a reload starts again.
- The dams obey only a plan's first hour, so power that the chart shows for a later hour can still be withdrawn.
- No plan looks beyond its 24 hours, so water that makes power now may be missed in a longer drought.
- Where two rivers are short at once, the search may not share the water between them in the best way.
- Nobody knows the coming rain, so a whole day of spending can end darker than thrift would have. It did in 7 of 1,500 random tries, by 187 MWh at worst.
- Holding S, P or F repeats it, so where a long press leaves the switch or the pace is luck.
- Under a mouse that's at rest, the advice doesn't follow a drifting cloud, so it can say "Drag the cloud" where a click builds a dam.
- "Take it down" doesn't ask first, and can't be undone.
- At 250,000 people the towns are as large as they get, but the advice can still say that they will grow.
- A label's room is estimated from its name, so a very wide font could make two touch.
- The page hasn't been tried on a real GPU or a real phone. Its tests use Chromium's software GPU and touch screen.

## What was measured

A *long game* has eight dams and three tunnels, and spends on each of 30 days. A *mixed game* builds, takes down and spends at random. They're drawn by long.tests and mixed.tests, in site/src/whole_games.

**The slowest plan took 202 ms,** in Chromium on a machine with four cores. That's of 91,680 plans in 120 long games, for new hours, the switch and tunnels that were tried. They averaged 7 ms, and 999 in 1,000 took under 100. In 24 games that ended with a week of every cloud pouring on one place, the slowest took 128 ms. These were timed with nothing being drawn. While a site is being tried, each hour or press of the switch takes two plans.

| Spending plans | How many | Over 150 MWh from the best | Worst gap |
|-|-:|-:|-:|
| Every hour of 120 long games | 80,880 | 82, or 1 in 1,000 | **502 MWh** |
| 25 positions in each of 1,400 mixed games | 35,000 | 2 | 210 MWh |

None of those misses was for the sake of speed, since a hundred times the work met no more. They come where the best plan would at once spend water that's set aside for a river, on a promise from above that the next plan could withdraw. The 82 were in ten of the games.

## The code

It's all in site/src. The page starts in app.stet, and play.stet has its state.

| Folder | What's in it |
|-|-|
| rules | This has the water, in whole parcels and hours, and most of the claims. Start with valley.stet. shortfall.stet splits unmet demand into its causes. |
| map | This has the shape of the dragon, the coast and the towns. |
| game | This has the world and its clock, the weather, the day book, and what a press does. |
| controls | These turn the pointer's events and the map's keys into presses. |
| draw | These are the shaders, and picture.stet puts a frame together. |
| views | These are the dock, the charts, the labels, the cards and the dialogs. |
| whole_games | These tests play whole games, on the page and off it. |

The planner is in rules. planner.stet chooses among the drafts that drafts.stet makes. Those come from two searches that run as Wasm: greedy.stet places one parcel at a time, and whole_day.stet solves today as a linear program, with simplex.stet. timetable.stet cuts a draft down to what the rules allow, plan.stet ties the result to its valley, and obeying.stet proves that the river can follow it.

A file's tests are beside it. So what spending does for one plan is tested in rules/planner.tests, and the switch in game/world.tests and views/dock.tests. Tests share their helpers in rules/sketching.tests for made-up rivers, game/playing.tests for the world, and looking.tests for the page. rules/bounding.tests is the slow model of spending, and has to stay independent of the planner.

The page uses Stet's look and its switch, icons, dialog, toasts, tooltips and shortcuts, and extra/data_table for the day book. The map's own keys don't go through shortcuts, since they have to hear Space being let go. It leaves out extra/zoomable and extra/gestures, since the whole map always shows and a drag makes rain. The labels aren't floating panels, since those don't keep clear of one another. The bookings aren't in a data table, since they're drawn as a chart, with lines from row to row.

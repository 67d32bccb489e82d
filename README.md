# The Same Water, Five Times

A river in the shape of a dragon runs from the mountains to the sea in two days. Each bead in it is a parcel of rain, which changes color at each turbine that it turns, and is gold after five. Every hour a planner books the coming day's releases, so that water let go for breakfast at one dam may reach the next in time for supper. Towns glow with the power, and white plumes mark water that's spilled unused.

- **Click the river** to build a dam. There are four to begin with, and stone for eight.
- **Drag from a dam** to a lower bend to dig a tunnel, up to three. Its water falls farther and arrives sooner, but misses any dam in between.
- **Drag over the hills** to bring the nearest cloud and make it pour.
- **Click a dam** to read about it, fill its tunnel or take it down.

On a touch screen, a finger that stays within 10 pixels of where it landed on the map has tapped. A tap that opens a card never works anything on it, so a dam only comes down when "Take it down" is pressed on a card that was already open. In a window of 375 by 553, 568 by 320, 740 by 280 or more, each label has a spot of its own near its dam, and an open card's name and buttons are all in sight.

The charts show the plan, and a card tells the story of one ringed parcel. The towns grow after a day on which 95% of their need was met, and shrink after one below 75%. P pauses, F goes fast, S works the "Spend it today" switch, D opens the day book and ? opens the help. With a keyboard, Tab to the map and point with the arrows, and then press Space or Enter to click, or hold it to drag. Nothing is saved, not even the day book, so a reload starts again. In a narrow window the dock scrolls sideways, and has an arrow at each end.

It's drawn by WebGPU, so it needs a browser that has that.

    stet run      # serves it at http://127.0.0.1:8080
    stet prove    # proves the claims
    stet test     # runs the tests, some of them in Chromium

## When the towns or a river are short

**Unmet demand has three causes.** In any hour, *full power* is what the dams would make with every turbine and tunnel full. *Possible power* is the most that they could make from the water that each has then, in its lake or arriving, with the minimum flow going by the turbine first. Demand above full power is *too few turbines*, the rest of it above possible power is *empty lakes*, and the remainder is *water saved* for later. Each bar of the power chart shows them, and its key adds them up over the 24 booked hours, which leave out this one.

**A remedy** shows under the key when the booked hours would meet under 95% of their need. If too few turbines is at least half of the shortfall, it names what can still be built, or says that nothing can. Moving a tunnel doesn't count as digging one. Otherwise it says to make rain.

**A dam is short** in an hour when it lets by less than its minimum flow. The river just below it runs low, its label is marked, and its card says what the river is getting. Otherwise the card gives its next booked short hour, if it has one. The chart of releases marks every short hour. A new dam isn't short before its first hour begins, even where a short one has just been taken down.

**Point at a site,** or drag a tunnel to an outlet, and the advice says how many MWh short the booked hours would be once it's built, and how many they are now. That's renewed every hour, and when the world is paused. Trying a site changes nothing, and while the world is paused, building there gives just the figure that was shown.

**The day book** opens from the dock, or with D, and the world runs on behind it. It has the last 30 finished days, newest first. Each midnight adds a row for the hours from 00:00 to 23:00, or from 16:00 on Day 1. A row has the day's people, the percent met, what the towns then did, the MWh short by cause, and the parcels spilled and short hours of all the dams, even those since taken down. Its water is the change in the dock's count of parcels from one midnight to the next, or from the opening. So parcels that run down the last reach at 23:00 come to the sea on that day, and so does rain that falls on the sea.

## Spending it today

**"Spend it today"** is a switch in the dock, and it starts off. While it's on, it's lit, and so is the dock's edge. The planner then stops saving water for tomorrow's towns. It draws the lakes down, by turbines and tunnels, to meet as much as it can of the demand in the rest of today, up to and including 23:00, and still times the releases among those hours. It aims to come within 150 MWh of the best that the rain so far allows. The booked hours after midnight are planned as usual, with what's left. The minimum flow still comes first, even ahead of the 150 MWh, so what's set aside for a river isn't spent, and can still show as water saved.

**No plan should take Chromium over a third of a second,** which is an hour at Fast. That goes for a new hour, the switch, something built and a site that's being tried, and it comes ahead of the 150 MWh too. The search for today's best stops after a fixed amount of work, and never by the clock, so a plan is the same on any computer. Two quick, greedy ways to spend are tried first, and the better stands unless the search beats it.

**Turning it on or off makes a new plan at once,** even while the world is paused, and the charts, the key, the remedy and a site that's being tried all follow it. It never changes the hour that's under way. Building or taking down a dam or a tunnel leaves the switch as it is. If spending would meet no more of today, the usual plan stands. Since nobody knows the coming rain, a day of spending may still end a little darker than thrift would have.

**It turns itself off at midnight.** From 23:00 none of today's hours is left to book, so the switch moves but the plan stays, and the next day is just as it would have been. A player who never touches it gets exactly the game that they had before there was one.

## How the dams work

A dam sets aside one day's minimum flow, for its own river first, and no more than that even in a long drought. What's left goes to any dam below that would run short that day, if it can get there in time, and only then to power. The minimum flow passes through the turbine, and makes a little power as it goes. A river is only owed a minimum where it has a dam. While spending, a dam only makes power from what it has set aside if a lake above is sure to replace it. That lake has to be able to spare it from two days of its own minimum, and have no tunnel that goes elsewhere.

A tunnel may be filled or moved at once. Its water goes back to the river at the dam, and keeps the power that it made. As soon as anything is built, moved, filled or taken down, even while the world is paused, the beads and the lake there show where the water now is. Those beads then wait for the next hour.

An hour's power, and the causes of its shortfall, are fixed as the hour begins, so a dam that's taken down still counts until the next. Until 23:00, the plan takes tomorrow's towns to be the size of today's.

## The rules, and what's proved

These are proved for any river that runs downhill, with any dams, tunnels and rain. What they say of a plan is about that one plan and its 24 hours. The game obeys only a plan's first hour and then makes another, so power that the chart shows for a later hour can still be withdrawn.

- **Every parcel of rain is stored, traveling or out at sea.** The parcels in the hills and lakes, in the rivers and tunnels, and at sea always add up to the number that have fallen, whatever is built or taken down. They stay the same parcels, too. None is made up or in two places, and one only leaves the valley by coming to the sea, where just their number is kept.
- **Water moves one reach an hour.** Each parcel in a river comes to the head of the reach below, and each one in a tunnel to its outlet. There it waits in the lake or goes on, and it gains one turn if it goes through a turbine or into a tunnel. Building moves no parcel to another reach.
- **The planner never books water before it can arrive.** By the end of any hour of a plan, a dam has released no more than was in its lake or has come to it. What comes in an hour is just what its own hill gives up then, and what left the reaches and tunnels next above it an hour before. Rain that hasn't fallen is never counted.
- **A plan fits its dams.** It books no more as minimum flow than the river is owed, no more than a turbine or a tunnel can take, and nothing for a tunnel that isn't there.
- **The real river can do what was booked, all day.** If the dams followed one plan for all its 24 hours, and no more rain fell, each would release and keep just what it says. With more rain, each would still release just what was booked for power, and the extra would go to the minimum flow, the lake or a spill.
- **The minimum flow comes ahead of power, for as long as there's water.** Each hour a dam first lets its river's minimum flow by, or all that it has if that's less. While less goes by, its lake and its tunnel are empty. A plan that leaves a river short books nothing but the minimum flow at that dam, up to and including the short hour. No plan looks beyond its 24 hours, so water that makes power now may be missed in a longer drought.
- **Spending never gives a river less than thrift would.** In each of its hours, a plan that spends gives every dam's river at least the minimum flow that the thrifty plan for the same valley does. That's checked on every call, and a plan that fails is dropped. With no hours to spend, the plan is the thrifty one.
- **A plan that spends never leaves today darker than thrift would.** Unless it meets all that full power could, it also meets at least as much as each greedy way to spend that costs no river, however soon the search stops. That too is checked on every call, by the planner's own sum of what's unmet, which is only tested.
- **A lake never holds more than it has room for,** and only a full one spills, in a plan or in the river.

These are proved of the game's world, whatever the player does. That the page passes on each click and key, and shows the world as it is, is only tested.

- **The plan is always for the valley as it stands.** Nothing but rain has happened to the valley since it was made. Each hour, the dams do what it booked for that hour, and a new one is made.
- **Building takes no time.** Putting up or taking down a dam or a tunnel leaves the hour, its power, the towns, the day book, the switch and every other reach as they were, and loses no parcel. A dam that has just been built isn't short.
- **The switch never changes the hour that's under way.** Working it changes nothing but the switch and the plan, which starts with the next hour. Before 23:00 that plan knows of all the rain so far, and from 23:00 it stays just as it was.
- **The switch starts off, and never stays on past midnight.** Time does nothing else to it. That the planner spends only while it's on, and only up to and including 23:00, is tested and not proved.
- **A dam owes its river three parcels an hour on the body, and one on a leg.**
- **There are at most eight dams and three tunnels,** and one that's refused changes nothing.
- **The towns only grow or shrink at midnight,** by the 95% and 75% above, of that one day's need. They stay between a smallest and a largest size. Each hour they want just what they forecast for it an hour before, even as they grow.
- **The three causes are never negative, and add up to exactly the unmet demand,** in this hour, in each booked hour and in each day of the book.
- **Each day's rain equals what came to the sea, plus the change in what's stored or traveling.** That a row counts the right day's parcels is only tested.
- **The book gains one row at each midnight, and at no other time.** It goes on top, and the others stay as they were, up to 30 in all.
- **A remedy is chosen by the 95% and the half above,** and never names a dam when there are eight, or a tunnel when there are three. That it goes by the booked hours' figures, and is right about whether any site is left, is only tested.

## Where the proofs stop

These are only tested.

- That a lake makes up for a short river below it. The proofs are about each dam and the water that comes to it. On generated rivers where one dam is owed a minimum, no rival plan that's tried gives it more. Where two are short at once, the search may not share the water between them in the best way.
- That the minimum flow stays ahead of power from one plan to the next. The proofs let a dam count on a booking above it, which the next hour's plan could withdraw. On generated rivers that are planned again every hour, with and without spending, a dam that makes power never runs short within a day.
- That the plans are good ones, and are made for the right hours' demand. A planner that never made power would keep every rule above. Tests check that it serves the greatest need first, times a release for the next dam's supper, and makes room before a flood. They also check on generated rivers that the day which its search has in mind is the one that's booked. It's a greedy search, so it isn't always the best.
- That a plan takes under a third of a second. Tests limit the work of every plan in some long games, and with every cloud pouring. They count steps and not real time, which is measured below.
- That spending comes within 150 MWh of the best for today. Tests compare it with a slow model that may split a parcel, so no real plan beats the model. No gap is guaranteed, and the misses are counted below.
- That a whole day of spending is no darker than thrift. It can be, once more rain has fallen: it was in 7 of 1,500 random tries, by 187 MWh at worst.
- That a player who never touches the switch gets the game that they had before. Every booking in ten days of play, with a flood and a drought, is compared with a checksum from before the switch.
- How fast a hill seeps. The plan, the river and their claims share one function for that. It's proved to give up some of a wet hill's water, and never more than there is.
- How the unmet demand is shared among its causes. Full and possible power are compared with a count made parcel by parcel, and with every way to share a dam's water.
- Which hours are short, and which hours and parcels a day's row counts. A book that counted no rain would keep the rule above, so tests add up the same days from outside.
- That building gives the figure that was shown. A site is tried by building in a copy of the world, which can't change the real one. Tests compare that with a click or a drag at every place on the river, and after every event of every page test, a paused page's figure is compared with a fresh one.
- That the charts show the current plan. The page keeps a summary of it, which is compared with a fresh one after every event of every page test.
- The clock, the weather, the sums of power and of demand, the count of gold parcels, where dams and tunnels may go, the pointer and the keys. A world that refused every dam or tunnel would keep the rules above too.
- That a dam only comes down by a press on a card that was already open, that a slipping finger has tapped, and that labels and cards are in sight. Page tests use Chromium's touch screen, and the page hasn't been tried on a real phone. A label's room is estimated from its name, so a very wide font could make two touch.
- What's shown. Page tests look in the picture for the river, its bare bed, lakes, dams, tunnels, beads, plumes, clouds, rain, wires and towns, and read the page's text and charts. Other tests build at random, and check where each bead then is. The page tests use a software GPU, and the page hasn't been tried on a real one.

A proof says nothing about a call that panics. Indexes, overflow and each `require` are checked at run time, wherever they aren't proved. One such check is that a new tunnel runs downhill, and a test tries that for every tunnel that the player may dig.

## What was measured

A *long game* has eight dams and three tunnels, and spends on each of 30 days. long_games.tests draws them, and spending.tests draws the *mixed games*, which build, take down and spend at random.

**The slowest plan took 202 ms,** in Chromium on a machine with four cores. That's of 91,680 plans in 120 long games, for new hours, the switch and tunnels that were tried. They averaged 7 ms, and 999 in 1,000 took under 100. In 24 games that ended with a week of every cloud pouring on one place, the slowest took 128 ms. These were timed with nothing being drawn. While a site is being tried, each hour or press of the switch takes two plans.

| Spending plans | How many | Over 150 MWh from the best | Worst gap |
|-|-:|-:|-:|
| Every hour of 120 long games | 80,880 | 82, or 1 in 1,000 | **502 MWh** |
| 25 positions in each of 1,400 mixed games | 35,000 | 2 | 210 MWh |

None of those misses was for the sake of speed, since a hundred times the work met no more. They come where the best plan would at once spend water that's set aside for a river, on a promise from above that the next plan could withdraw. The 82 were in ten of the games.

## The code

It's all in site/src.

| Folder | What's in it |
|-|-|
| rules | The water, in whole parcels and hours, and most of the claims. Start with valley.stet. planner.stet searches for good releases, with spending.stet and simplex.stet for a day that's spent. Those searches run as Wasm, and timetable.stet cuts their wishes down to what the rules allow. plan.stet ties the result to its valley, and obeying.stet proves that the river can follow it. shortfall.stet splits unmet demand into its causes. |
| map | The shape of the dragon, the coast and the towns. |
| game | The world and its clock, the weather, the day book, and what the pointer does. |
| draw | The shaders. picture.stet puts a frame together. |
| views | The dock, the charts, the labels, the cards and the dialogs. play.stet, beside app.stet, has their state. |

The page uses Stet's look and its switch, icons, dialog, toasts, tooltips and shortcuts, and extra/data_table for the day book. The map's own keys don't go through shortcuts, since they have to hear Space being let go. It leaves out extra/zoomable and extra/gestures, since the whole map always shows and a drag makes rain. The labels aren't floating panels, since those don't keep clear of one another. The bookings aren't in a data table, since they're drawn as a chart, with lines from row to row.

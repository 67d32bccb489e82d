# Reviews

## 2027-01-09, of 6f7cd1e

Three bugs, all in "Spend it today". Each was seen on the page, in Chromium with the tests' software GPU. The figures move a little with the length of a frame, so each case gives its frame rate. All were run at Fast.

### Bugs, worst first

**1. The switch can lose a day that would have been won without it.**
- *Input,* at 60 frames a second: pause at the opening. Build Shoulder (16 hours from the sea), Heel (43), Claw (21) and Talon (17). Hold the tail's cloud over the tail's hills from then on, as in the ticket's case 6. Press S at Day 8, 00:00, and run to midnight.
- *Right answer:* at least the 95% that the same day gets with the switch off. The ticket says that it meets as much of the rest of today as it can, so as to win the day. Both runs have the same rain, and 10 short hours.
- *What it did:* with the switch on, Day 8's row reads 94% and "no change", and is 1,872 MWh short, 1,026 of it water saved. With it off, the row reads 95% and "grew", and is 1,746 MWh short, 774 of it water saved.
- It's rare. The switch made the day darker in 21 of 5,900 tries in random games, and lost it in one. With only Shoulder and Heel built, the same steps give 2,040 MWh short against 1,928, outside the page.

**2. With the switch on, the plan leaves much of today short that the water already in the valley could meet.**
- *Input,* at 10 frames a second: pause at the opening, and dig a tunnel from Belly to the body 20 hours from the sea. Run to Day 3, 00:00, pause, and press S.
- *Right answer:* 01:00 to 23:00 are at most 60 MWh short, by the ticket's "as much as it can". The releases below do that with no more rain. They were booked by `timetable.draw_up` and run through `Valley.pass_hour`, and no river was short in any of the 24 hours.
- *What it did:* those hours are 1,150 MWh short, about 230 in each from 17:00 to 21:00. Later rain still won that day.
- It's common, and needs no building. In the untouched game, S at Day 2, 00:00 books the day 738 MWh short, where 424 can be had in the same way. At midnight on 15 of its Days 2 to 30, the plan was over 150 MWh worse than a linear program's. In random games it was over 100 MWh worse in 1,249 of 10,816 positions, and at worst by 1,622 MWh, or by 13% of the remaining need. The linear program may split a parcel.

The parcels released in each hour from 01:00 to 23:00, including the minimum flow:

    Tail            3  3  4  3  3  3 35 40  7  7  6  3  3  3  3  3  3 11 10  3  3  3  3
    Flank           3  3  3  3  3 20 40 40 40 24 40 34 10  3  3  3  3 34 40 35  9  6  6
    Belly           3  3  3  3  3  3  3  3  3  3  3  3  3  3  3  3 39 40 40 40 33  3  3
    Belly's tunnel  0  0 19  0 31 32 28 17  9  8 15 11 22 19 22 38 40 40 40 40 40 34 11
    Throat         31 27  3 30 12 40 40 40 40 36 12 40 40 40 40 40 40 40 40 40 40 40 40

**3. Holding S down flips the switch on and off.**
- *Input:* pause at the opening, and hold S until the keyboard has repeated it three times.
- *Right answer:* the switch is on, since that was one press. Space and Enter on the map already ignore repeats.
- *What it did:* it went on, off, on and off, and the key's water saved jumped between 1,050 and 2,854 MWh. So where a long press leaves it is luck. P and F do the same.

### For the owner to decide

The first three are gaps that README.md names. The figures in the first two are from the world's code, run outside the page.

- **Should a dam keep more than a day's minimum flow?** Hold the tail's cloud over the sea from the opening. Tail makes power with 63 more parcels, and its river is then short from Day 3, 09:00. For a player who spends every day, it's short from Day 2, 21:00.
- **Should the chart promise power that a later plan will take back?** Only a plan's first hour is obeyed. Build Shoulder, hold the tail's cloud over the sea, and press S at Day 2, 00:00. The chart has the day 108 MWh short, and with nothing more touched it ends 422 short. The worst in the random games was 72 that became 1,276.
- **Should a reload lose everything, with no warning?** It does. Losing the GPU or hiding the tab loses nothing.
- **Should the page say when the towns are as large as they get?** At 250,000 people the advice still reads "Meet 95% of a day's need, and the towns will grow", after 16 days of 97% or more with "no change".

### What else was tried, and held

- **The proved rules, on the page.** Five runs of 90 random steps, wide and on a phone, with clicks, drags, dams taken down and S. The water added up, nothing but time changed the hour, the switch went off at midnight, and building gave the figure that was shown. A game of 33 days, with eight dams in a flood, kept 30 rows in its book.
- **The minimum flow.** In 480 random games of a week, with and without spending, no dam ran short within a day of making power. No plan gave the rivers fewer parcels than a linear program could, even with several short at once.
- **A player who never touches the switch.** 100 random games of 160 hours had the same checksum of their bookings as at 3d57839, before the switch.
- **The page.** Windows from 320 to 1,100 wide, the arrow keys on a turned map, Ctrl+S, S behind a dialog, and a dialog opened in the middle of a drag by mouse or finger.

It wasn't tried on a real GPU or a real phone.

## 2027-01-09, a second review, of 93467f0

The code is the same as above, so those three bugs still stand. This review looked at touch screens, the picture, the pointer, long games and the thrifty planner, and found five more. Each was seen on the built page, in Chromium with a software GPU. Only the first loses anything.

"A touch screen" is one that the page can detect, as with `tab.add_touch_screen()`. The card's buttons are larger there, and no test has one. Hours are from the sea, and each case starts paused at the opening.

### Bugs, worst first

**1. On a small phone held sideways, one tap on a dam can take it down.**
- *Input,* on a 568 by 320 touch screen: drag a tunnel from Tail to the body at 35 hours, and close the card. Tap Tail once at (111, 123), which is 3 pixels from the middle of its wall.
- *Right answer:* Tail's card opens, and nothing else changes. README.md says that a click on a dam is to read about it.
- *What it did:* the same tap pressed "Take it down" on the card that it had opened. Tail and its tunnel were gone, its lake's 102 parcels went down the river, and the key went from 0 to 1,232 MWh of too few turbines. Nothing warns of it or undoes it. A page test does the same, with `finger_down` and `finger_up`.
- At 667 by 375, build Heel at 42 hours, with a tunnel to the body at 37, and close the card. A tap at (110, 209) takes Heel down. At 568 by 320, the tap that builds that Heel takes it down again, so nothing seems to happen.

**2. On a phone, a tap that slips 5 pixels makes rain, and builds nothing.**
- *Input,* on a 390 by 664 touch screen: touch the body at 16 hours, move 5 pixels to the right, and lift.
- *Right answer:* Shoulder is built. A fingertip rolls that far, and the browser still counted it as a tap, and sent a click.
- *What it did:* it took hold of a cloud, the advice read "Rain soaks into the nearest hill", and there were still four dams. A slip of 4 pixels builds, and one of 8 doesn't. A real phone may hide such small moves from the page, so try this on one.

**3. On a small touch screen, labels and cards hide what the player needs.**
- *Input,* at 740 by 280: build Back at 27 hours, close its card, and tap the middle of Flank's label. Then drag a tunnel from Flank to the body at 25 hours.
- *Right answer:* each label can be read and opens its own dam, and the card says which dam it would take down.
- *What it did:* Back's label covers all of Flank's but the F, so the tap opened Back's card. It covers the middle of Flank's on an upright 375 by 553 too. With the tunnel, Flank's card starts 48 pixels above the window, so its name and Close are out of sight while "Take it down" shows.
- At 667 by 375, the ringed parcel's card, which can't be closed, lies over both of Heel's sites.

**4. After something is taken down, the picture shows water in the wrong place.**
- *Input:* take Throat down, and build it again on the same site.
- *Right answer:* its lake's 178 beads are in the river below, as the dock's count of traveling parcels says, and the new lake is empty.
- *What it did:* the 178 beads vanished with the dam. Once it was rebuilt, the old lake was back, full of beads, beside a card that read "The lake holds 0 of 260 parcels".
- Likewise, dig from Flank to the body at 24 hours, pause just after 19:00 and fill the tunnel. A line of beads is left on dry land, across a town. Both last for as long as the world is paused.

**5. Under a mouse that's at rest, the advice can promise one thing while a click does another.**
- *Input:* point at Talon's site at 16 hours, which a cloud covers. Press P, let it run to 19:00, press P again and click, all without moving the mouse.
- *Right answer:* the cloud has drifted off, so the advice offers Talon and gives its figure. README.md says that this is renewed every hour, and on a pause.
- *What it did:* it still read "Drag the cloud to the hills that need it", and the click built Talon Dam.

### For the owner to decide

- **Should "Take it down" ask first, or be undone?** One press empties a lake for good. Taking Throat down at the opening and building it straight back leaves the plan 3,554 MWh short, where it was 2,854.

### What else was tried, and held

The first two were run from the world's code, outside the page.

- **The thrifty planner,** in 400 random games of 20 days. No dam spilled past a turbine or a tunnel that had room while the towns were short for water saved. Its greed cost little where I looked. In 66 of those 192,000 hours, the last dam made unwanted power that could have met a later need, and 100 MWh at most.
- **Building.** Each of the 13 dams and 41 tunnels that the opening allows makes its plan less short. Filling a tunnel and digging it again every hour keeps the power that its water made, but was no steady gain over two weeks.
- **A game of 121 days,** with eight dams and three tunnels in a flood. Nothing panicked, frames got no slower, the heap stayed near 6 MB, and the book kept 30 rows.
- **The page.** A window shrunk until the map had no height and then restored, S with Caps Lock, on a Russian keyboard and with the focus on the switch, and a double click or tap on "Fill the tunnel", which moves "Take it down" under the pointer.

It still hasn't been tried on a real GPU or a real phone.

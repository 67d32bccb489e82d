# Reviews

## 2027-01-09, of 6f7cd1e

Three bugs, all in "Spend it today". Each was seen on the page, in Chromium with the tests' software GPU. The figures move a little with the length of a frame, so each case gives its frame rate. All were run at Fast.

### Bugs, worst first

**1. The switch can lose a day that would have been won without it.**
- *Input,* at 60 frames a second: pause at the opening. Build Shoulder (16 hours from the sea), Heel (43), Claw (21) and Talon (17). Hold the tail's cloud over the tail's hills from then on, as in the ticket's case 6. Press S at Day 8, 00:00, and run to midnight.
- *Right answer:* at least the 95% that the same day gets with the switch off. The ticket says that it meets as much of the rest of today as it can, so as to win the day. Both runs have the same rain, and 10 short hours.
- *What it did:* with the switch on, Day 8's row reads 94% and "no change", and is 1,872 MWh short, 1,026 of it water saved. With it off, the row reads 95% and "grew", and is 1,746 MWh short, 774 of it water saved.
- It's rare. The switch made the day darker in 21 of 5,900 tries in random games, and lost it in one. With only Shoulder and Heel built, the same steps give 2,040 MWh short against 1,928, outside the page.

**2. With the switch on, the plan leaves much of today short that the water already in the valley could meet.**
- *Input,* at 10 frames a second: pause at the opening, and dig a tunnel from Belly to the body 20 hours from the sea. Run to Day 3, 00:00, pause, and press S.
- *Right answer:* 01:00 to 23:00 are at most 60 MWh short, by the ticket's "as much as it can". The releases below do that with no more rain. They were booked by `timetable.draw_up` and run through `Valley.pass_hour`, and no river was short in any of the 24 hours.
- *What it did:* those hours are 1,150 MWh short, about 230 in each from 17:00 to 21:00. Later rain still won that day.
- It's common, and needs no building. In the untouched game, S at Day 2, 00:00 books the day 738 MWh short, where 424 can be had in the same way. At midnight on 15 of its Days 2 to 30, the plan was over 150 MWh worse than a linear program's. In random games it was over 100 MWh worse in 1,249 of 10,816 positions, and at worst by 1,622 MWh, or by 13% of the remaining need. The linear program may split a parcel.

The parcels released in each hour from 01:00 to 23:00, including the minimum flow:

    Tail            3  3  4  3  3  3 35 40  7  7  6  3  3  3  3  3  3 11 10  3  3  3  3
    Flank           3  3  3  3  3 20 40 40 40 24 40 34 10  3  3  3  3 34 40 35  9  6  6
    Belly           3  3  3  3  3  3  3  3  3  3  3  3  3  3  3  3 39 40 40 40 33  3  3
    Belly's tunnel  0  0 19  0 31 32 28 17  9  8 15 11 22 19 22 38 40 40 40 40 40 34 11
    Throat         31 27  3 30 12 40 40 40 40 36 12 40 40 40 40 40 40 40 40 40 40 40 40

**3. Holding S down flips the switch on and off.**
- *Input:* pause at the opening, and hold S until the keyboard has repeated it three times.
- *Right answer:* the switch is on, since that was one press. Space and Enter on the map already ignore repeats.
- *What it did:* it went on, off, on and off, and the key's water saved jumped between 1,050 and 2,854 MWh. So where a long press leaves it is luck. P and F do the same.

### For the owner to decide

The first three are gaps that README.md names. The figures in the first two are from the world's code, run outside the page.

- **Should a dam keep more than a day's minimum flow?** Hold the tail's cloud over the sea from the opening. Tail makes power with 63 more parcels, and its river is then short from Day 3, 09:00. For a player who spends every day, it's short from Day 2, 21:00.
- **Should the chart promise power that a later plan will take back?** Only a plan's first hour is obeyed. Build Shoulder, hold the tail's cloud over the sea, and press S at Day 2, 00:00. The chart has the day 108 MWh short, and with nothing more touched it ends 422 short. The worst in the random games was 72 that became 1,276.
- **Should a reload lose everything, with no warning?** It does. Losing the GPU or hiding the tab loses nothing.
- **Should the page say when the towns are as large as they get?** At 250,000 people the advice still reads "Meet 95% of a day's need, and the towns will grow", after 16 days of 97% or more with "no change".

### What else was tried, and held

- **The proved rules, on the page.** Five runs of 90 random steps, wide and on a phone, with clicks, drags, dams taken down and S. The water added up, nothing but time changed the hour, the switch went off at midnight, and building gave the figure that was shown. A game of 33 days, with eight dams in a flood, kept 30 rows in its book.
- **The minimum flow.** In 480 random games of a week, with and without spending, no dam ran short within a day of making power. No plan gave the rivers fewer parcels than a linear program could, even with several short at once.
- **A player who never touches the switch.** 100 random games of 160 hours had the same checksum of their bookings as at 3d57839, before the switch.
- **The page.** Windows from 320 to 1,100 wide, the arrow keys on a turned map, Ctrl+S, S behind a dialog, and a dialog opened in the middle of a drag by mouse or finger.

It wasn't tried on a real GPU or a real phone.

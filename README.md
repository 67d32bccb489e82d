# The Same Water, Five Times

A river in the shape of a dragon runs from the mountains to the sea in two days. Each bead in it is a parcel of rain, which changes color at each turbine that it turns, and is gold after five. Every hour a planner books the coming day's releases, so that water let go for breakfast at one dam may reach the next in time for supper. Towns glow with the power, and white plumes mark water that's spilled unused.

- **Click the river** to build a dam. There are four to begin with, and stone for eight.
- **Drag from a dam** to a lower bend to dig a tunnel, up to three. Its water falls farther and arrives sooner, but misses any dam in between.
- **Drag over the hills** to bring the nearest cloud and make it pour.
- **Click a dam** to read about it, fill its tunnel or take it down.

The charts show the plan, and a card tells the story of one ringed parcel. The towns grow after a day on which 95% of their need was met, and shrink after one below 75%. P pauses, F goes fast and ? opens the help. Building takes a mouse or a finger, and nothing is saved.

It's drawn by WebGPU, so it needs a browser that has that.

    stet run      # serves it at http://127.0.0.1:8080
    stet prove    # proves the claims
    stet test     # runs the tests, some of them in Chromium

## The rules, and what's proved

These are proved for any river that runs downhill, with any dams, tunnels and rain.

- **Every parcel of rain is stored, traveling or out at sea.** The parcels in the hills and lakes, in the rivers and tunnels, and at sea always add up to the number that have fallen, whatever is built or taken down.
- **The planner never books water before it can arrive.** By the end of any hour of a plan, a dam has released no more than was in its lake or has come to it. What comes in an hour is just what its own hill gives up then, and what left the reaches and tunnels next above it an hour before. Rain that hasn't fallen is never counted.
- **The minimum flow comes ahead of power, for as long as there's water.** While a dam lets less than its river's minimum flow go by, its lake and its tunnel are empty. And if a plan leaves the river short in any hour, that dam has nothing booked for power, beyond the minimum flow itself, in that hour or any before it.
- **A lake never holds more than it has room for,** and a plan spills only from a full one.

The brief doesn't say whose water counts toward a minimum flow. Here each dam answers for its own river with its own lake: three parcels an hour on the body, and one on a leg. So a dam on a leg doesn't make up for a dry body. The minimum flow passes through the turbine, and makes a little power as it goes.

## What's only tested

- That the real river does exactly what a plan booked, hour by hour, if no more rain falls. The proofs cover the plan and the river separately, and both use the same function for how fast a hill seeps.
- That the plans are good ones. A planner that never made power would keep every rule above. Tests check that it serves the greatest need first, times a release for the next dam's supper, and makes room before a flood. It's a greedy search, so it isn't always the best.
- That the parcels stay the same ones, and not just the same number, and how many turbines each has turned.
- The weather, the towns, the sums of power, where things may be built, and the pointer.
- What's shown. Page tests look in the picture for the river, lakes, dams, tunnels, beads, plumes, clouds, rain, wires and towns, and read the page's text and charts. They use a software GPU, and the page hasn't been tried on a real one.

## The code

It's all in site/src.

| Folder | What's in it |
|-|-|
| rules | The water, in whole parcels and hours, and all the claims. Start with valley.stet. planner.stet searches for good releases, and timetable.stet cuts those down to what the rules allow. |
| map | The shape of the dragon, the coast and the towns. |
| game | The world and its clock, the weather, and what the pointer does. |
| draw | The shaders. picture.stet puts a frame together. |
| views | The dock, the charts and the cards. play.stet, beside app.stet, has their state. |

The page uses Stet's look, icons, dialog, toasts, tooltips and shortcuts. It leaves out extra/zoomable and extra/gestures, since the whole map always shows and a drag makes rain. It leaves out extra/data_table too, since the bookings are drawn as a chart, with lines from row to row.

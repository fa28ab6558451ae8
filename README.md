# From Pump to Plume

A scrolling lesson for fireboat recruits, on why a wider tip can deliver more water and reach less far.

Guess which tip throws the farthest, and then scroll. The picture follows the water through the pump, the pipe and the nozzle, and a pressure bar shrinks at each loss. After that you swap tips, see where the pump's curve meets the plumbing's, open a second outlet, let the recoil carry the boat off, and see what a wind does. It ends with seven drills on a pier, the last two in a wind. To aim, drag a stream in the picture, or use the sliders, which also work from the keyboard.

"Flows in liters", a switch on the cover and again by the pocket card, puts every flow in whole liters a minute. It starts off, and isn't saved. Pressures, distances, forces and tips keep their units.

It's written in Stet, and has no server. **Stet's pages are experimental,** and this one has been tried only in Chromium.

    stet run --watch    # serves the page, and needs Node 22.15 or later
    stet test           # the page tests need Chromium
    stet prove
    stet run --release slow/downwind.stet    # after a change to how streams fly
    stet release        # writes the site to site/dist

In site/src, model/ has the rules, with no vars or views. pictures/ draws them, and story/ has each chapter's words and state. The coach's search, in model/advice.stet and model/sweep.stet, runs as Wasm to keep a drag smooth.

## The rules

The proofs are about the model, for calls that return, and that every stream comes down is only tested. No proof covers a view, so **all that the page shows is only tested,** by reading back its figures and drawings.

**Outlet flows in whole gallons or liters a minute add up to the pump's flow, and a closed outlet carries none.**
- Proved: both, for every setting and in either unit, and that an open outlet always carries some.
- Only tested: the figures, and that no stream or moving water is drawn for a shut valve.

**A stream's liters are its whole gallons times 3.785, to the nearest liter, with halves up.**
- Proved: that, for every flow. The pump's figure, which is the sum of the streams', is within a liter of its exact flow.
- Only tested: that every flow on the page is converted, the differences in the chapters' words, the chart's axis, and that the longer figures fit on a phone.

**The switch moves no stream, and changes no recoil, verdict or advice.** Flipping it loses no setting and no passed drill, and flipping it back gives every figure as it was.
- Proved: in either unit, a hit that's judged too little has a figure under the drill's, and one that douses the fire has at least as much. Streams, recoil, verdicts and advice are worked out with no knowledge of the unit.
- Only tested: the rest, by reading every chapter with the switch off, on and off again, and by flipping it in the drills.

**The flow is where the pump's output meets the plumbing's resistance.**
- Proved: the pump has the pressure to drive each open outlet's flow, and wouldn't if each took one more gallon.
- Only tested: that the pump's pressure, the climb and the resistances are the right size, against the fire service's formula.

**The pressure falls at every loss.**
- Proved: before rounding, each gauge reads less than the one before it. The bar's rounded losses are never negative, and with the remainder they add up to what the pump started with, rounded the same way.
- Only tested: the size of each loss, the rounding, and that in the scrolling chapters each is at least one whole psi, for every tip.

**No loss on a bar reads zero.** If one would in whole psi, every bar on the stage is in tenths.
- Proved: both outlets' bars use the same unit, and no loss that the water has got to is zero in it. That's at full throttle, or at any throttle with the stern shut. No chapter eases the throttle with the stern open, where a loss could be under a tenth.
- Only tested: that the bars are in whole psi at all other times, and how the figures are written.

**A stream goes where it's aimed.** A stream is a list of points, and the pictures draw that list.
- Proved: each open outlet has one stream, and a shut one has none. Its first step goes to the side and the end that its monitor is swung to, and rises just if that's tilted. The step is what a table of sines gives for those two angles, to a thousandth of a foot. In still air, seen from above, no later step turns back, or leaves the first one's line by more than rounding.
- Only tested: that the table holds the true sines, that each step but the last is a foot long, or at most that in a wind, and how a stream rises and falls, which decides every reach. Each point is compared with a separate, plain flight, and has to be within 2½ feet of it. Each picture's barrels are read back against its streams.

**A hit counts only when the drawn stream reaches the target,** in a wind too.
- Proved: a stream ends at its first point that touches the target, an obstacle or the sea, and no sooner. The lines between its points, taken at every thousandth of their length, never go more than 0.003 feet into any of those. That leaves out the first foot, which is inside the barrel. A drill counts a hit exactly when a stream's last point touches the target.
- Only tested: whether a point is in a box, which obstacles each drill has, that the pier, the target and the containers are drawn where they're judged, and that a hit is drawn in front of it while a miss behind it is hidden.

**In still air, tilting the way that the coach says leads to a hit, and it says "No tilt" only when none hits.**
- Proved: for a monitor that's missing, the advice is up or down exactly when some tilt on the slider would end its stream in the target. It's then toward the nearest such tilt, and down on a tie. Otherwise it blames the other valve exactly when some tilt would hit with that shut.
- Only tested: that each trial changes just that tilt and that valve, which stream the coach speaks of, and its words. So is that "Wide", "Short by", "Over by" and "Blocked" are true of where the stream came down.

**A fire goes out just when its drill's terms are met.**
- Proved: a drill judges that the fire is being doused exactly when there's a hit, the streams that end in the target carry the water that it asks for, and the turn is within any limit that it sets. "Hold her steady" never allows a turn that reads above 1,000 lb·ft.
- Only tested: that the fire goes out after two unbroken seconds of that, what the orders say, and that each drill can be passed.

**Recoil always acts opposite to the stream.**
- Proved: each stream's recoil is its first step, reversed and multiplied by a positive force. It turns its own end of the boat away from that step. In still air, seen from above, it never pulls along any later step either, but a wind can blow the water back the same way. The boat's push and turn are the totals over the streams, and the turn is rounded to the nearest hundred pound-feet.
- Only tested: the size of the force, against the water's momentum, and also the push in whole pounds, the drift, the words for the turn's side, the arrows, with their heads and the turn's arc, and the picture's key.

**The wind carries a stream downwind, and changes no flow, pressure or recoil.** It's steady, level and the same at every height, at 0 to 25 knots from ahead, astern, port or starboard. It blows only in "The wind has a say" and the last two drills.
- Proved: a stream leaves its tip as the same jet in any wind, and the boat's push and turn are what they'd be in still air. The flows and pressures are worked out with no knowledge of the wind. The first five drills are in still air.
- Only tested: that in open water no stream comes down upwind of where it would in still air. slow/downwind.stet checks every stream that the page can put in a wind, and the gate checks a sample. A bent stream is also compared with a separate, plain flight, and has to come down within 1½ feet of it.

**The wind's chapter names the tip that throws the farthest.**
- Proved: no tip has a greater Reach in whole feet, and no wider one has as much.
- Only tested: Reach and Blown themselves, and that both streams are wholly in view.

**In a wind, the coach's advice leads to a hit whenever some aim of that monitor would.** Flying all 20,596 aims would stall the page, so a sweep proposes one for each swing that can hit, and the coach flies it again.
- Proved: it says to tilt exactly when some tilt hits at this swing, and then toward the nearest. If it says to swing, some swing that way has a tilt that hits. If it blames the other valve, that's open, and some aim would hit with it shut.
- Proved, provided that the sweep loses no swing: the way is toward the nearest such swing, and port on a tie. It says "No aim" only when none hits, and then blames the other valve if that's the cause.
- Only tested: that the sweep loses no swing. The gate checks that against flying every aim of both monitors, with every tip and valve, in both drills. Also only tested are that the page hands the coach the right sweeps, which it keeps until a tip or a valve changes, that it speaks of an open bow, that no aim gets the stern there, and the distance in "Missed by".

## What was decided

- The boat is invented. Her pump makes 200 psi against shut valves, and drag is a simple rule by which thin streams slow sooner. It's a lesson, and not a pump chart.
- Each outlet's flow is rounded down to a whole gallon a minute.
- Only a stream's flow is converted to liters. The pump's flow, the water on a target, and each "more", "less" and "loses" are sums or differences of those, so that the figures on the page agree. Two 2″ tips read 4,216 + 4,182 = 8,398 L/min, though 2,219 gallons by themselves would round to 8,399.
- In liters, the chart's flow axis is marked every 3,000, up to 15,000, and its curves stay where they are. The formula in "About the model" stays in gpm, and a line under it gives the conversion while the switch is on.
- A stream stops where its center line first touches something, even a corner. The spray around it is decoration, and never counts.
- In still air, the coach calls a stream wide only if, seen from above, its line misses the whole target. "Short by" and "Over by" are measured along that line to the target's edge, and rounded up.
- With two streams, the coach speaks of the one that lands nearer to the target's center. In drills 6 and 7 it speaks of the bow whenever that's open, since no aim gets the stern there. Its advice on tilt keeps the swing as it's set, and any hit will do, even one with too little water for the drill.
- The stern can swing far enough only for the fifth target. For the first four, the coach says that it can't.
- "Push" is the level part of the recoil. The pocket card gives the whole force along the barrel.
- Each experiment keeps its own settings, except that swapping the tip also retells the chapters before it. Choosing a drill starts it afresh, and the boat is held in place for the drills.
- Passed drills don't outlast a reload, since recruits may share a computer. Nothing is saved.
- "Hold her steady" goes by the turn as it's shown, to the nearest hundred, so 1,049 lb·ft passes its limit of 1,000.
- The drills' bars don't list their losses, but go to tenths for the same tips as in "One pump, two mouths".
- "Next drill" is on the stage, which follows the chapters in the document, so Tab gets to it from the stern's Tilt slider. Pressing it moves the focus to the new order, and scrolls there only if it was pressed from the keyboard.
- No guide line crosses a label, so the lanes' reaches are in a column past the longest lane. On a phone, the lanes' words are a little smaller in liters, so that they fit.
- The recoil picture's key says "Turn" while there's an arrow, and "In 15 seconds" while the outline's bow or stern is over a foot from the boat's. Once she's let go, the outline marks where she began, and has no label.
- The wind's picture zooms out about the bow monitor until both streams fit, and its rings are 50 feet apart. A drag there sets only the swing, which points the barrel at the pointer. Its valve is always open.
- The boat is no obstacle, so a stream that's blown back passes through her to the water.
- At 0 knots the picture says "No wind", and has no arrow.
- A drill's arrow points the way that the wind crosses the boat. The smoke leans as the wind is seen at the fire, and is paler in a wind so that it shows.

## Stet's parts

The page uses the starter's look, icons, tabs for the drills, and extra/data_table for the pocket card. It leaves out extra/zoomable, because scrolling moves the camera, the wind's picture zooms by itself, and a drag in a picture aims a stream.

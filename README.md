# From Pump to Plume

A scrolling lesson for fireboat recruits, on why a wider tip can deliver more water and reach less far.

Guess which tip throws the farthest, and then scroll. The picture follows the water through the pump, the pipe and the nozzle, and a pressure bar shrinks at each loss. After that you swap tips, see where the pump's curve meets the plumbing's, open a second outlet, let the recoil carry the boat off, and see what a wind does. It ends with seven drills on a pier, the last two in a wind. To aim, drag a stream in the picture, or use the sliders, which also work from the keyboard.

"Flows in liters", a switch on the cover and again by the pocket card, puts every flow in whole liters a minute. It starts off, and isn't saved. Pressures, distances, forces and tips keep their units.

It's written in Stet, and has no server. **Stet's pages are experimental,** and this one has been tried only in Chromium.

    stet run --watch    # serves the page, and needs Node 22.15 or later
    stet test           # the page tests need Chromium
    stet prove
    stet run --release slow/downwind.stet    # after a change to how streams fly
    stet release        # writes the site to site/dist

In site/src, model/ has the rules, with no vars or views. pictures/ draws them, and story/ has each chapter's words and state. The coach's search, in model/advice.stet and model/sweep.stet, runs as Wasm to keep a drag smooth.

## The rules

The proofs cover the model's calculations, and not the page. **All that the page shows is only tested,** by reading back its figures, words and drawings. The proofs also assume that each calculation finishes, so it's only tested that every stream comes down.

**Outlet flows in whole gallons or liters a minute add up to the pump's flow, and a closed outlet carries none.**
- Proved: all of that, for every setting and in either unit. An open outlet always carries some water.
- Only tested: that no stream or moving water is drawn for a shut valve.

**A stream's liters are its whole gallons times 3.785, to the nearest liter, with halves up.**
- Proved: all of that, for every flow. The pump's liters are the sum of the streams', and are within a liter of the pump's whole gallons times 3.785.
- Only tested: that every flow on the page is converted, the differences in the chapters' words, the chart's axis, and that the longer figures fit on a phone.

**The switch moves no stream, and changes no recoil, verdict or advice.** Flipping it loses no setting and no passed drill, and flipping it back gives every figure as it was.
- Proved: only that a drill's verdict agrees with its figures, in either unit. A flow that "isn't enough" is less than the order asks for, and one that douses the fire is at least that much.
- Only tested: the rule itself, by reading every chapter with the switch off, on and off again, and by flipping it in the drills.

**The flow is where the pump's output meets the plumbing's resistance.**
- Proved: the pump has the pressure to drive each open outlet's flow, and wouldn't if each took one more gallon.
- Only tested: that the pump's pressure, the climb and the resistances are the right size, against the fire service's formula.

**The chart's labels and its crossing all show.** In any window of at least 360 × 550, no other label covers one, nor does the box of figures, and none is cut off.
- Only tested: every tip at four throttles, in both units, as Chromium lays them out in seven windows, from 360 × 550 to a laptop's.

**The pressure falls at every loss.**
- Proved: before rounding, each gauge reads less than the one before it. After rounding, no loss on the bar is negative, and the losses and what's left add up to the pump's starting pressure.
- Only tested: the size of each loss, the rounding, and that with the bow alone at full throttle, each loss is at least one whole psi for every tip.

**No loss on a bar reads zero.** If one would round to zero in whole psi, every bar on the stage is in tenths.
- Proved: both bars are in whole psi, or both are in tenths. No loss reads zero at full throttle, or at any throttle with the stern shut. The page offers no other setting.
- Only tested: that the bars are in whole psi at all other times, and how the figures are written.

**A stream goes where it's aimed.** A stream is a list of points, and the pictures draw that list.
- Proved: each open outlet has one stream, and a shut one has none. Its first step follows its monitor's swing and tilt, to a thousandth of a foot, going by a table of sines. In still air, seen from above, every later step keeps that direction, apart from rounding.
- Only tested: that the table holds the true sines, that each step but the last is a foot long, or at most that in a wind, and how a stream rises and falls, which decides every reach. Each point is compared with a separate, plain flight, and has to be within 2½ feet of it. Each picture's barrels are read back against its streams.

**A hit counts only when the drawn stream reaches the target,** in a wind too.
- Proved: a stream ends at its first point that touches the target, an obstacle or the sea, and no sooner. Once it's out of the barrel, it cuts no corner of those by more than 0.003 feet, measured at every thousandth of a step. A drill counts a hit exactly when a stream's last point touches the target.
- Only tested: whether a point is in a box, which obstacles each drill has, that the pier, the target and the containers are drawn where they're judged, and that a hit is drawn in front of the target while a miss behind it is hidden.

**No stream is drawn ending on a container that it has cleared.** The stack hides whatever water is behind it, even a hit, which still counts. Water that strikes it, falls short of it or crosses in front of it shows.
- Only tested: where a stream ends, for every tip and valve at every aim near the stack, and every point of 300 streams on the page, against the camera's line of sight.

**A fire goes out when its drill's terms are met, and only then.**
- Proved: a fire is being doused exactly when there's a hit, the streams that hit carry as much water as the drill asks for, and the turn is within any limit that the drill sets. "Hold her steady" never allows a turn that reads above 1,000 lb·ft.
- Only tested: that the fire goes out after two unbroken seconds of that, what the orders say, and that each drill can be passed.

**Recoil always acts opposite to the stream.**
- Proved: each stream's recoil is exactly opposite to the way that it leaves the tip, and turns that end of the boat away from it. In still air, seen from above, the boat is never pulled after any part of the stream. A wind can blow the water back the way that she's pushed. The boat's push and turn are the totals over the streams, and the turn is rounded to the nearest hundred pound-feet.
- Only tested: the size of the force, against the water's momentum. So are the push in whole pounds, the drift, whether a turn is called port or starboard, and the picture's arrows and key.

**Each recoil figure can be read, and belongs plainly to its own arrow,** at any setting and after "Let her go". In any window of at least 360 × 550, no other label covers it, nor does the box of figures, and it isn't cut off. That goes for the wind's picture too.
- Only tested: where the figures are put, over a sample of settings and moments of her drift, and how Chromium lays them out in seven windows, from 360 × 550 to a laptop's.

**The wind carries a stream downwind, and changes no flow, pressure or recoil.** It's steady, level and the same at every height, at 0 to 25 knots from ahead, astern, port or starboard. It blows only in "The wind has a say" and the last two drills.
- Proved: in any wind, a stream leaves its tip with the same speed, direction and recoil, and the boat's push and turn are what they'd be in still air. The wind is no input to the flows or the pressures. The first five drills are in still air.
- Only tested: that in open water no stream comes down upwind of where it would in still air. slow/downwind.stet checks every stream that the page can put in a wind, and the gate checks a sample. A bent stream is also compared with a separate, plain flight, and has to come down within 1½ feet of it.

**The wind's chapter names the tip that throws the farthest.**
- Proved: no tip has a greater Reach in whole feet. On a tie, it names the widest.
- Only tested: each tip's Reach, the figure for Blown, and that both streams are wholly in view.

**The coach's advice leads to a hit whenever some aim of that monitor would,** in every drill. Trying all 20,596 aims would stall the page, so a quicker search finds the swings that can hit, and the coach checks what it finds. In still air, a stream that's "Wide" is only sent toward the target, whatever its tip, and gets this advice once it's in line.
- Proved: the advice is to tilt exactly when some tilt hits at this swing, and then toward the nearest, and down on a tie. If it's to swing, some swing that way has a tilt that hits. If it blames the other valve, that's open, and some aim would hit with it shut.
- Proved only if the search misses no swing: it points toward the nearest swing that can hit, and to port on a tie. It says "No aim" only when none hits, and then blames the other valve if that's the cause.
- Only tested: that the search misses no swing. The gate compares it with flying the aims of both monitors, for every tip and valve in every drill: all of them in a wind, and in still air those within 12° of the target's bearing.
- Also only tested: that the search is redone when a tip or a valve changes, that no aim gets the stern to any target but the fifth, which stream the coach speaks of, that its words match its advice, and that when it tries another tilt, swing or valve, it changes nothing else. So are which way it sends a wide stream, and that "Wide", "Short by", "Over by", "Blocked" and "Missed by" are true of where the stream came down.

## What was decided

- The boat is invented. Her pump makes 200 psi against shut valves, and drag is a simple rule by which thin streams slow sooner. It's a lesson, and not a pump chart.
- Each outlet's flow is rounded down to a whole gallon a minute.
- Only a stream's flow is converted to liters. The pump's flow, the water on a target, and each "more", "less" and "loses" are sums or differences of those, so that the figures on the page agree. Two 2″ tips read 4,216 + 4,182 = 8,398 L/min, though 2,219 gallons by themselves would round to 8,399.
- In liters, the chart's flow axis is marked every 3,000, up to 15,000, and its curves stay where they are. The formula in "About the model" stays in gpm, and a line under it gives the conversion while the switch is on.
- A stream stops where its center line first touches something, even a corner. The spray around it is decoration, and never counts.
- In still air, the coach calls a stream wide only if, seen from above, its line misses the whole target. "Short by" and "Over by" are measured along that line to the target's edge, and rounded up.
- With two streams, the coach speaks of the one that lands nearer to the target's center. In drills 6 and 7 it speaks of the bow whenever that's open, since no aim gets the stern there. Its advice on tilt keeps the swing as it's set, and any hit will do, even one with too little water for the drill.
- The stern can swing far enough only for the fifth target. For the first four, the coach says that it can't.
- "Push" is the level part of the recoil. The pocket card gives the whole force along the barrel.
- Each experiment keeps its own settings, except that swapping the tip also retells the chapters before it. The boat is held in place for the drills.
- Choosing a drill starts it afresh, even the one that's showing, by a click, Enter or Space on its tab. Moving the focus to that tab doesn't, and a passed drill keeps its check mark.
- Passed drills don't outlast a reload, since recruits may share a computer. Nothing is saved.
- "Hold her steady" goes by the turn as it's shown, to the nearest hundred, so 1,049 lb·ft passes its limit of 1,000.
- The drills' bars don't list their losses, but go to tenths for the same tips as in "One pump, two mouths".
- "Next drill" is on the stage, which follows the chapters in the document, so Tab gets to it from the stern's Tilt slider. Pressing it moves the focus to the new order, and scrolls there only if it was pressed from the keyboard.
- No guide line crosses a label, so the lanes' reaches are in a column past the longest lane. On a phone, the lanes' words are a little smaller in liters, so that they fit.
- The recoil picture's key says "Turn" while there's an arrow, and "In 15 seconds" while the outline's bow or stern is over a foot from the boat's. Once she's let go, the outline marks where she began, and has no label.
- A recoil figure stays upright, just past its arrow's head if there's room, and otherwise beside the arrow. The stern's arrow and figure are green, since one arrow can lie along the other. Once she's let go, the picture pans by as much as keeps her arrows in view.
- On a short phone the box of figures is tighter, and the chart and the pictures of the recoil and the wind shrink a little to keep their labels below it.
- The wind's picture zooms out about the bow monitor until both streams fit, and its rings are 50 feet apart. A drag there sets only the swing, which points the barrel at the pointer. Its valve is always open.
- The boat is no obstacle, so a stream that's blown back passes through her to the water.
- At 0 knots the picture says "No wind", and has no arrow.
- A drill's arrow points the way that the wind crosses the boat. The smoke leans as the wind is seen at the fire, and is paler in a wind so that it shows.

## Stet's parts

The page uses the starter's look, icons, tabs for the drills, and extra/data_table for the pocket card. It leaves out extra/zoomable, because scrolling moves the camera, the wind's picture zooms by itself, and a drag in a picture aims a stream.

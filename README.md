# From Pump to Plume

This is a scrolling lesson for fireboat recruits. It shows why a wider opening on a nozzle can deliver more water and reach less far.

The reader guesses which opening throws the farthest, and then follows the water through the pump, the pipe and the nozzle, while a pressure bar shrinks at each loss. Later chapters show where the pump's output meets the plumbing's resistance, and what a second outlet, the recoil and a wind each do. The lesson ends with seven drills, in which the reader puts out fires on a pier. To aim, drag a stream in the picture, or use the sliders, which also work from the keyboard.

## Run it

The page is written in Stet, and runs wholly in the browser. Serving it needs Stet and Node 22.15 or later. **Stet's pages are experimental,** and this one has been tried only in Chromium.

    stet run --watch

1. Open http://127.0.0.1:8080, and scroll down to "Now swap the tip". With the 2″ tip, the pump's flow is 1,415 gpm, the reach is 210 ft, and 142 psi are left at the tip.
2. Press the 4″ tip. The flow rises to 2,524 gpm, but only 28 psi are left, and the reach falls to 109 ft.
3. Scroll on to "Your turn on the nozzle". Set the bow's Swing to 46° port, and its Tilt to 8° up. The page says "A hit, with 1,415 gpm. Hold it there!", and two seconds later the fire is out.

## Words used here

- A **monitor** is a swiveling water cannon. The boat has two outlets, at the bow and the stern, and each has a valve and a monitor. A monitor's **swing** is its angle to the side, and its **tilt** is its angle upward.
- A **tip** is the opening that's fitted to a monitor's nozzle. There are seven, from 1″ to 4″ across.
- A flow is in gallons a minute (**gpm**), and a pressure is in pounds per square inch (**psi**).
- The **stage** is the part of the window that stays put while the chapters scroll. It has the current chapter's picture, with a **box of figures** in its top corner.
- The **coach** is the line of text under a drill's picture, which says how an attempt went and what to try next.
- The **pocket card** is the table at the foot of the page, which lists every tip.

## Work on it

    stet test       # runs the tests, which need Chromium and take about seven minutes
    stet prove      # proves the claims in the code
    stet release    # does both, and writes the site to site/dist

A change has to pass `.ci/run`, which runs the proofs and the tests in full. After a change to how streams fly, also run `stet run --release slow/downwind.stet`.

The code is in site/src:
- model/ has the calculations and their claims. To change the drag or gravity, see model/stream/flight.stet. The coach's search, in model/advice.stet and model/sweep.stet, runs as Wasm to keep a drag smooth.
- pictures/ draws what the model works out.
- story/ has each chapter's words and state.
- Tests are beside what they test. The page tests open the page by helpers.tests, and read its drawings back by shapes.tests.

## The rules, and what is proved

The first three rules are from SPEC.md. A proof holds for every input, but the proofs cover only the model's calculations. **All that the page shows is only tested,** by reading back its figures, words and drawings. The proofs also assume that each calculation finishes, so it's only tested that every stream comes down.

**1. Outlet flows in whole gallons a minute add up to the displayed pump flow, and a closed outlet carries none.**
- This is proved for every setting, and in liters too. It's also proved that an open outlet always carries some water.
- It's only tested that no stream or moving water is drawn for a shut valve.

**2. A hit counts only when the drawn stream reaches the target,** in a wind too. A stream stops where its center line first touches something, even a corner, and the spray around it never counts. The target hides a miss that's behind it. The containers in drill 4 hide whatever water is behind them, even a hit, which still counts, so no stream is drawn ending on a container that it has cleared. Water that strikes them, falls short of them or crosses in front of them shows.
- It's proved that a stream ends at its first point that touches the target, an obstacle or the sea, and no sooner. Once it's out of the barrel, it cuts no corner of those by more than 0.003 feet, measured at every thousandth of a step. A drill counts a hit exactly when a stream's last point touches the target.
- It's only tested whether a point is in a box, which obstacles each drill has, and that the pier, the target and the containers are drawn where they're judged. What hides what is also only tested. Those tests take the end of a stream for every tip and valve at every aim near the containers, and every point of 300 streams on the page.

**3. Recoil always acts opposite to the stream.**
- It's proved that each stream's recoil is exactly opposite to the way that it leaves the tip, and turns that end of the boat away from it. In still air, seen from above, the boat is never pulled after any part of the stream, though a wind can blow the water back the way that she's pushed. The boat's push and turn are the totals over the streams, and the turn is rounded to the nearest hundred pound-feet.
- The size of the force is only tested, against the water's momentum. So are the push in whole pounds, the boat's drift, whether a turn is called port or starboard, and the picture's arrows and key.

**4. The flow is where the pump's output meets the plumbing's resistance,** rounded down to a whole gallon a minute at each outlet.
- It's proved that the pump has the pressure to drive each open outlet's flow, and wouldn't if each took one more gallon.
- It's only tested, against the fire service's formula, that the pump's pressure, the climb and the resistances are the right size.

**5. The pressure bar shrinks at every loss, and no loss reads zero.** If one would round to zero in whole psi, every bar on the stage is in tenths. That goes for the drills' bars too, though they don't list their losses.
- It's proved that before rounding, each gauge reads less than the one before it. After rounding, no loss is negative, the losses and what's left add up to the pump's starting pressure, and both bars are in whole psi or both are in tenths. No loss reads zero at full throttle, or at any throttle with the stern shut, and the page offers no other setting.
- The size of each loss, its rounding and how it's written are only tested. It's also only tested that the bars are in whole psi at all other times, which includes every tip on the bow alone at full throttle.

**6. A stream goes where it's aimed.** A stream is a list of points, and the pictures draw that list.
- It's proved that each open outlet has one stream, and a shut one has none. Its first step follows its monitor's swing and tilt to a thousandth of a foot, going by a table of sines. In still air, seen from above, every later step keeps that direction, apart from rounding.
- It's only tested that the table holds the true sines, that each barrel is drawn along its stream, and that each step but the last is a foot long, or at most that in a wind. How a stream rises and falls, which decides every reach, is also only tested: each point has to be within 2½ feet of a separate, plain flight.

**7. The wind carries a stream downwind, and changes no flow, pressure or recoil.** It's steady, level and the same at every height, at 0 to 25 knots from ahead, astern, port or starboard. It blows only in "The wind has a say" and the last two drills.
- It's proved that in any wind, a stream leaves its tip with the same speed, direction and recoil, and the boat's push and turn are what they'd be in still air. The wind is no input to the flows or the pressures. The first five drills are in still air.
- It's only tested that in open water no stream comes down upwind of where it would in still air. `stet test` checks a sample, and slow/downwind.stet checks every stream that the page can put in a wind. A bent stream also has to come down within 1½ feet of a separate, plain flight.

**8. The wind's chapter names the tip that throws the farthest.**
- It's proved that no tip has a greater reach in whole feet, and that on a tie the widest is named.
- Each tip's reach and the figure for "Blown" are only tested. So is the zoom that keeps both the bent stream and the still-air one in view.

**9. A fire goes out when its drill's terms are met for two unbroken seconds, and only then.**
- It's proved that a fire is being doused exactly when there's a hit, the streams that hit carry as much water as the drill asks for, and the turn is within any limit that the drill sets. The turn is judged as it's shown, so "Hold her steady" allows 1,049 lb·ft, which reads 1,000, and never allows a turn that reads more.
- The two seconds and the words of each order are only tested, and so is the fact that each drill can be passed.

**10. The coach's advice leads to a hit whenever some aim of that monitor would,** even a hit with too little water for the drill. Trying all 20,596 aims would stall the page, so a quicker search finds the swings that can hit, and the coach checks what it finds. In still air, a stream whose line misses the whole target, seen from above, is "Wide". It's only sent toward the target, whatever its tip, and gets the advice below once it's in line.
- It's proved that the advice is to tilt exactly when some tilt hits at this swing, and then toward the nearest, and down on a tie. If it's to swing, some swing that way has a tilt that hits. If it blames the other valve, that valve is open, and some aim would hit with it shut.
- Provided that the search misses no swing, it's also proved that the coach points toward the nearest swing that can hit, and to port on a tie. It says "No aim" only when none hits, and then blames the other valve if that's the cause.
- It's only tested that the search misses no swing. The test flies the aims of both monitors, for every tip and valve in every drill: all of them in a wind, and in still air those within 12° of the target's bearing.
- It's also only tested that the search is redone when a tip or a valve changes, and that when the coach tries another aim or valve, it changes nothing else. So are which stream it speaks of, which way it sends a wide one, that its words match its advice, and that "Wide", "Short by", "Over by", "Blocked" and "Missed by" are true of where the stream came down. That no aim gets the stern to any target but the fifth is only tested too.

**11. "Flows in liters" changes how every flow is written, and nothing else.** The switch is on the cover and again by the pocket card, and starts off. A stream's liters are its whole gallons times 3.785, to the nearest liter, with halves up. Every other flow is a sum or a difference of streams, so that the figures agree: two 2″ tips read 4,216 + 4,182 = 8,398 L/min, though 2,219 gallons would round to 8,399. The chart's axis is then marked every 3,000, up to 15,000, and a line under the gpm formula in "About the model" gives the conversion. Flipping the switch moves no stream or curve, and changes no recoil, verdict, advice, setting or passed drill. Flipping it back gives every figure as it was.
- The conversion is proved for every flow. It's also proved that the pump's liters are the sum of the streams', and are within a liter of its whole gallons times 3.785. In either unit, a flow that "isn't enough" is less than the order asks for, and one that douses the fire is at least that much.
- The rest is only tested, by reading every chapter with the switch off, on and off again, and by flipping it in the drills. So is the fit of the longer figures on a phone.

**12. Labels can be read in any window of at least 360 × 550.** That goes for the chart's labels and its crossing, and for each recoil figure in the pictures of the recoil and the wind, at any setting and after "Let her go". None is cut off, or covered by another label or by the box of figures, and each recoil figure belongs plainly to its own arrow. No guide line crosses a label, in the chart or where the tips are compared.
- This is only tested, as Chromium lays the page out. The guide lines are tried at 360 × 740, and for the tips on a laptop too. The rest is tried in seven windows from 360 × 550 to a laptop's, with every tip at four throttles in both units for the chart, and a sample of settings and moments of her drift for the recoil.

## Known limits

- In a high-contrast theme that forces colors, the pressure bar is blank, though its figures show.
- On a small phone held sideways (568 × 320), or in a window of about 600 × 590, the pump's flow in "One pump, two mouths" can run off the screen, and the page then scrolls sideways.
- In the wind's picture, a stream that's blown back can bury the recoil's arrow, as the 2″ tip does at 75° up in 25 knots from ahead.

## What was decided

The model:
- The boat is invented. Her pump makes 200 psi against shut valves, and drag is a simple rule by which thin streams slow sooner. It's a lesson, and not a pump chart.
- "Push" is the level part of the recoil. The pocket card gives the whole force along the barrel.
- The boat is no obstacle, so a stream that's blown back passes through her to the water. She's held in place for the drills.
- Each experiment keeps its own settings, except that swapping the tip also retells the chapters before it.
- Nothing outlasts a reload, not even a passed drill, since recruits may share a computer.

The drills:
- With two streams, the coach speaks of the one that lands nearer to the target's center. In drills 6 and 7 it speaks of the bow whenever that's open. In the first four, it says that the stern can't swing far enough.
- "Short by" and "Over by" are measured along the stream's line to the target's edge, and rounded up.
- Choosing a drill starts it afresh, even the one that's showing, by a click, Enter or Space on its tab. Moving the focus to that tab doesn't, and a passed drill keeps its check mark.
- Tab gets to "Next drill" from the stern's Tilt slider. Pressing it moves the focus to the new order, and scrolls there only if it was pressed from the keyboard.
- The wind's arrow points the way that the wind crosses the boat. The smoke leans as the wind is seen at the fire, and is paler in a wind so that it shows.

The pictures:
- Where the tips are compared, their reaches are in a column past the longest stream. On a phone, those words are a little smaller in liters.
- The recoil picture's key says "Turn" while there's an arrow, and "In 15 seconds" while the outline's bow or stern is over a foot from the boat's. Once she's let go, the outline marks where she began and has no label, and the picture pans by as much as keeps her arrows in view.
- A recoil figure stays upright, just past its arrow's head if there's room, and otherwise beside the arrow. The stern's arrow and figure are green, since one arrow can lie along the other.
- On a short phone the box of figures is tighter, and the chart and the two pictures from above shrink a little to keep their labels below it.
- The wind's picture zooms about the bow monitor, whose valve is always open there, and its rings are 50 feet apart. A drag sets only the swing, which points the barrel at the pointer. At 0 knots it says "No wind", and has no arrow for it.

## Stet's parts

The page uses the starter's look, icons, tabs for the drills, and extra/data_table for the pocket card. It leaves out extra/zoomable, because scrolling moves the camera, the wind's picture zooms by itself, and a drag in a picture aims a stream.

# From Pump to Plume

A scrolling lesson for fireboat recruits, on why a wider tip can deliver more water and reach less far.

Guess which tip throws the farthest, and then scroll. The picture follows the water through the pump, the pipe and the nozzle, and a pressure bar shrinks at each loss. After that you swap tips, see where the pump's curve meets the plumbing's, open a second outlet, and let the recoil carry the boat off. It ends with five drills on a pier. To aim, drag a stream in the picture, or use the sliders, which also work from the keyboard.

It's written in Stet, and has no server. **Stet's pages are experimental,** and this one has been tried only in Chromium.

    stet run --watch    # serves the page, and needs Node 22.15 or later
    stet test           # the page tests need Chromium
    stet prove
    stet release        # writes the site to site/dist

In site/src, model/ has the rules, with no vars or views. pictures/ draws them, and story/ has each chapter's words and state.

## Questions for the owner

- **Should passed drills outlast a reload?** Nothing is saved, so a reload loses them, with the guess and every setting. They could be kept in the browser, but recruits who share a computer would then need a way to start over.
- **Should the bar show tenths of a psi?** Its losses are the differences between gauges in whole psi, so that they add up. With a 1-inch tip, and the throttle eased or a wide tip on the other outlet, a small loss can read "−0". At half throttle it reads "Pump −0, Main −1", though the pump loses more than the main.
- **Should "Hold her steady" go by the exact turn?** It's judged as it's shown, to the nearest hundred, so 1,049 lb·ft passes a limit of 1,000. To be stricter, the page would have to show the turn more finely.
- **Should "Over the top" need the Tilt slider?** Its order says so, but with a 3-inch tip, a drag alone can clear the containers. Either the words or the containers could change.

## The rules

The proofs are about the model, for calls that return, and that every stream comes down is only tested. No proof covers a view, so **all that the page shows is only tested,** by reading back its figures and drawings.

**Outlet flows in whole gallons a minute add up to the pump's flow, and a closed outlet carries none.**
- Proved: both, for every setting, and that an open outlet always carries some.
- Only tested: the figures, and that no stream or moving water is drawn for a shut valve.

**The flow is where the pump's output meets the plumbing's resistance.**
- Proved: the pump has the pressure to drive each open outlet's flow, and wouldn't if each took one more gallon.
- Only tested: that the pump's pressure, the climb and the resistances are the right size, against the fire service's formula.

**The pressure falls at every loss.**
- Proved: before rounding, each gauge reads less than the one before it. The bar's rounded losses are never negative, and with the remainder they add up to what the pump started with.
- Only tested: the size of each loss, and that in the scrolling chapters each is at least one whole psi, for every tip.

**A stream goes where it's aimed.** A stream is a list of points, and the pictures draw that list.
- Proved: each open outlet has one stream, and a shut one has none. Its first step goes to the side and the end that its monitor is swung to, and rises just if that's tilted. The step is what a table of sines gives for those two angles, to a thousandth of a foot. Seen from above, no later step turns back, or leaves the first one's line by more than rounding.
- Only tested: that the table holds the true sines, that each step but the last is a foot long, and how a stream rises and falls, which decides every reach. Each point is compared with a separate, plain flight, and has to be within 2½ feet of it. Each picture's barrels are read back against its streams.

**A hit counts only when the drawn stream reaches the target.**
- Proved: a stream ends at its first point that touches the target, an obstacle or the sea, and no sooner. The lines between its points, taken at every thousandth of their length, never go more than 0.003 feet into any of those. That leaves out the first foot, which is inside the barrel. A drill counts a hit exactly when a stream's last point touches the target.
- Only tested: whether a point is in a box, which obstacles each drill has, that the target and the containers are drawn where they're judged, and that a hit is drawn in front of it while a miss behind it is hidden. So is that the coach's advice is true of where a stream came down.
- Neither: that the pier is drawn where it stops the water.

**A fire goes out just when its drill's terms are met.**
- Proved: a drill judges that the fire is being doused exactly when there's a hit, the streams that end in the target carry the water that it asks for, and the turn is within any limit that it sets. "Hold her steady" never allows a turn that reads above 1,000 lb·ft.
- Only tested: that the fire goes out after two unbroken seconds of that, what the orders say, and that each drill can be passed.

**Recoil always acts opposite to the stream.**
- Proved: each stream's recoil is its first step, reversed and multiplied by a positive force. Seen from above, it never pulls along any step of the stream, and it turns its own end of the boat away from the water. The boat's push and turn are the totals over the streams, and the turn is rounded to the nearest hundred pound-feet.
- Only tested: the size of the force, against the water's momentum, and also the push in whole pounds, the drift, the words for the turn's side, and the arrows, with their heads and the turn's arc.

## What was decided

- The boat is invented. Her pump makes 200 psi against shut valves, and drag is a simple rule by which thin streams slow sooner. It's a lesson, and not a pump chart.
- Each outlet's flow is rounded down to a whole gallon a minute.
- A stream stops where its center line first touches something, even a corner. The spray around it is decoration, and never counts.
- The coach calls a stream wide only if, seen from above, its line misses the whole target. "Short by" and "Over by" are measured along that line to the target's edge, and rounded up.
- The stern can swing far enough only for the last target. For the others, the coach says that it can't.
- "Push" is the level part of the recoil. The pocket card gives the whole force along the barrel.
- Each experiment keeps its own settings, except that swapping the tip also retells the chapters before it. Choosing a drill starts it afresh, and the boat is held in place for the drills.
- "Next drill" is on the stage, where Tab doesn't get to it from the drill's controls. The drills' tabs do the same job.

## Stet's parts

The page uses the starter's look, icons, tabs for the drills, and extra/data_table for the pocket card. It leaves out extra/zoomable, because scrolling moves the camera, and a drag in a picture aims a stream.

# From Pump to Plume

A scrolling lesson for fireboat recruits, on why a wider tip can deliver more water and reach less far.

Guess which tip throws the farthest, and then scroll. The picture follows the water through the pump, the pipe and the nozzle, and a pressure bar shrinks at each loss. After that you swap tips, see where the pump's curve meets the plumbing's, open a second outlet, and let the recoil carry the boat off. It ends with five drills on a pier. To aim, drag a stream in the picture, or use the sliders, which also work from the keyboard.

It's written in Stet, and has no server. **Stet's pages are experimental,** and this one has been tried only in Chromium.

    stet run --watch    # serves the page, and needs Node 22.15 or later
    stet test           # the page tests need Chromium
    stet prove
    stet release        # writes the site to site/dist

In site/src, model/ has the rules, with no vars or views. pictures/ draws them, and story/ has each chapter's words and state.

## The rules

The proofs are about the model, for calls that return. No proof covers a view, so **all that the page shows is only tested,** by reading back its figures and drawings.

**Outlet flows in whole gallons a minute add up to the pump's flow, and a closed outlet carries none.** Both are proved for every setting, and so is that an open outlet always carries some.

**A hit counts only when the drawn stream reaches the target.** A stream is a list of points, and the pictures draw that list. It's proved that a drill counts a hit exactly when a stream's last point is in the target, and that no point on its way is in the target, an obstacle or the sea. It's also proved that a hit only douses a fire if the pump is moving at least the water that the drill asks for. Deciding which of those a point is in, the picture, and the two seconds that a stream has to be held are only tested.

**Recoil always acts opposite to the stream.** It's proved that each stream's recoil is its first step, reversed and multiplied by a positive force, and that it turns its own end of the boat away from the water. The size of the force, the total of two streams, the arrows and the drift are only tested.

**The pressure falls at every loss.** It's proved that each gauge reads less than the one before it, and that the bar's rounded losses and remainder add up to what the pump started with. That each loss in the scrolling chapters is at least one whole psi is tested, for every tip.

**The flow is where the pump's output meets the plumbing's resistance.** It's proved that the search ends at a pressure that the pump can keep up, and that it can't keep up the next one above. That the two curves match the fire service's formulas is only tested, as is every reach.

## What was decided

- The boat is invented. Her pump makes 200 psi against shut valves, and drag is a simple rule by which thin streams slow sooner. It's a lesson, and not a pump chart.
- Each outlet's flow is rounded down to a whole gallon a minute.
- A stream's points are a foot apart, so a reach can be a foot or so long, and a stream that only nicks a corner of the target may count as a miss. The spray around it is decoration, and never counts.
- "Push" is the level part of the recoil. The pocket card gives the whole force along the barrel.
- Each experiment keeps its own settings, except that swapping the tip also retells the chapters before it. Choosing a drill starts it afresh, and the boat is held in place for the drills.
- Nothing is saved, so a reload starts over.

## Stet's parts

The page uses the starter's look, icons, tabs for the drills, and extra/data_table for the pocket card. It leaves out extra/zoomable, because scrolling moves the camera, and a drag in a picture aims a stream.

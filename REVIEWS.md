# Reviews

## 2027-01-08, of 5ae9056

No flow, pressure, reach, recoil or hit was wrong. The bugs are figures that can't be read, and a tab that does nothing.

### What was tried

All of it was on the release build in Chromium, except the search for "No tilt" below.

- The figures, against a separate model: every pair of tips and valves and every tip and throttle, in both units, 500 settings each of the wind and the recoil, and 1,400 aims in the drills. Flows agreed within 1½ gallons, reaches within 2 feet, and hits within a foot of the target's edge. Flipping the switch changed no verdict or advice in those 1,400.
- Choosing a drill twice, a double click on "Next drill", a drag out of the picture, two fingers, scrolling away during a hold, changing the aim while the boat drifts, a reload, and Back.
- The pictures' labels, for overlaps, in ten windows from 360 × 560 to 1920 × 950, and the stage's figures in five small ones.
- For the bow, in the first five drills, each tip at every swing from 20° to 80° port: whether the coach says "No tilt" though another swing hits.

### Bugs, worst first

1. **The two recoil figures print over each other, in any window.**
   - Input: in "The water pushes back", open the stern, and swing both monitors to 30° port. That's one way to "cancel the turn with the stern", as the chapter asks.
   - Right: the arrows read "479 lb" and "470 lb", since SPEC.md has the page show how hard the recoil pushes.
   - Seen: "470 lb9 lb". With the bow dead ahead and the stern dead astern, they make one smudge. Both at 30° starboard overlap too.

2. **On a phone, the chart's words are covered.** They should all be readable, since they say which curve is which, and where the two cross.
   - Input: "Where pump meets plumbing" as it starts, at 390 × 664, which is about what a phone's browser leaves of its screen. Seen: the box of figures cuts off the top half of "Plumbing with a 2″ tip".
   - Input: a 1″ tip, at 375 × 553 or 360 × 560. Seen: the box hides that label, and the "409 gpm" of "409 gpm at 198 psi".
   - Input: a 1″ tip at full throttle, at 360 × 740. Seen: "409 gpm at 198 psi" prints over "Plumbing with a 1″ tip".

3. **On a short phone, the wind's picture loses its "Still air" label.**
   - Input: at 360 × 560, in "The wind has a say", swing to 135° port.
   - Right: the dashed stream is labeled, as in a taller window.
   - Seen: the label is under the box of figures, so nothing in the picture says what the dashed line is.

4. **On a small phone held sideways, the pump's flow runs off the screen.**
   - Input: at 568 × 320, with "Flows in liters" on, go to "One pump, two mouths". Open the stern, and fit a 4″ tip on the bow.
   - Right: "7,612 + 2,812 = 10,424 L/min", since SPEC.md has the outlets add up to the displayed pump flow.
   - Seen: the sum is cut off at "10,42", and the page scrolls sideways. In gallons, only the unit is cut off. It fits at 640 × 360.

5. **Choosing the drill that's already showing doesn't start it afresh.**
   - Input: put out drill 1's fire, and then click its tab, or press Enter or Space on it.
   - Right: the fire burns again, with the starting aim. README.md says "Choosing a drill starts it afresh", and the page has no other control for that.
   - Seen: nothing changes, and it still says "Fire out." A drill that isn't yet passed keeps its tip and aim too. The recruit has to choose another drill and come back.

### For the owner to decide

**In still air, the coach can turn a recruit away from a tip that works.** README.md says that its advice on tilt keeps the swing as it's set, but the remark doesn't say so. In drill 2, fit a 2½″ tip, tilt to 30° and swing to 22° port. The coach says "Wide. Swing the bow monitor toward port." At 23° it says "Short by 6 feet. No tilt gets the bow’s 2½″ tip there." At 24° it's a hit. So whoever follows it a degree at a time is told to give up one degree early, on the very tip that "Use the widest one that still gets to the fire" calls for.

The same happens in drill 3 with a 1″ tip. In drill 5 it wrongly suggests that the stern has to be shut: with a 3″ bow at 67° port and 38° up, and a 4″ stern, it says "No tilt gets the bow’s 3″ tip there while the stern is open", and 68° hits. Should the coach say to swing in these cases, as it does in a wind?

## 2027-01-08, of a970886

A second look at the same code, where the review above didn't go. No figure or verdict was wrong. The bugs are all in what's drawn, and those above are still open.

### What was tried

All of it was on the release build in Chromium, except the search in drill 4, which ran the picture's own functions.

- Drill 4's picture: where each of the bow's streams is drawn against the containers, for every tip and tilt, from 25° to 70° port, with the stern shut.
- A press on the bullseye with every tip in the first five drills, all seven drills in a row on a phone, and streams blown toward the camera in drill 7.
- The recoil's arrows after "Let her go", and under a stream that's blown back.
- The early chapters' words against the bar and the gauges, for every tip, and changing the guess afterward.
- Sorting the pocket card by each column, and then flipping the switch.
- Tab through the whole page in three windows, links straight to a chapter, turning a phone or a tablet, and every chapter's box of figures in thirteen windows from 600 × 590 to 3440 × 1300.
- High contrast, both light and dark, reduced motion, and a script that's slow to arrive.

### Bugs, worst first

1. **In drill 4, a lob that clears the containers is drawn as if it fell in front of them.** Whether it clears them is all that the drill is about.
   - Input: with the 2″ tip, swing the bow to 44° port and tilt it to 62°.
   - Right: the stream drops out of sight behind the stack, as it does at 61° up, or at 45° port. It lands on the deck almost 15 feet beyond the stack's far side.
   - Seen: it runs down the stack's near face and splashes on the blue container, so it looks short. The coach says only "Wide". In the search, 275 misses were drawn like that.
   - Input: 41° port and 60° up. Seen: "A hit", and the fire dies down, while the stream is drawn ending on the blue container's near face. It really meets the part of the target that the stack hides. SPEC.md has a hit count only when the drawn stream reaches the target, and 21 hits look as though it doesn't.

2. **In high contrast, there's no pressure bar.**
   - Input: turn on forced colors, as Windows' contrast themes do, and go to "You start with 200 psi". It was tried by Chromium's emulation, and "One pump, two mouths" is the same.
   - Right: a bar that shrinks at every loss, as SPEC.md says. The chapter says "Think of the blue bar as a budget".
   - Seen: "Valve shut 200 psi", over a blank. The figures and the pictures still show.

3. **"Let her go" carries the recoil's arrow under the box of figures.**
   - Input: at 390 × 664, in "The water pushes back", swing the bow to 90° starboard, and press "Let her go".
   - Right: the arrow and its "772 lb" stay in view, since they show which way the recoil acts, and how hard.
   - Seen: once she stops, the arrow's head and its figure are both under the box, so what's left is a line with no direction. At 1366 × 768, a 2½″ tip at 90° starboard and 0° up loses its "1,005 lb" in the same way.

4. **In the wind's picture, a stream that's blown back buries the recoil's arrow.**
   - Input: in "The wind has a say", set 25 knots from ahead, and tilt the 2″ tip to 75°.
   - Right: an arrow that points dead astern. The wind's ticket has this picture show the recoil, and its case 3 asks for that under a stream that's blown back.
   - Seen: the spray covers it, so "231 lb" labels no arrow that can be made out. With that case's 1″ tip, the arrow does show.

Bug 4 of the review above isn't only on phones. With its input, a desktop window of 600 × 590 also cuts off the pump's flow, and scrolls sideways.

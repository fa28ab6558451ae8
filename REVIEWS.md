# Reviews

These bugs are still open, worst first. They're from the two reviews of 2027-01-08, of 5ae9056 and a970886, which tried the release build in Chromium and found no wrong figure or verdict.

1. **In high contrast, there's no pressure bar.**
   - Input: turn on forced colors, as Windows' contrast themes do, and go to "You start with 200 psi". It was tried by Chromium's emulation, and "One pump, two mouths" is the same.
   - Right: a bar that shrinks at every loss, as SPEC.md says. The chapter says "Think of the blue bar as a budget".
   - Seen: "Valve shut 200 psi", over a blank. The figures and the pictures still show.

2. **On a small phone held sideways, the pump's flow runs off the screen.**
   - Input: at 568 × 320, with "Flows in liters" on, go to "One pump, two mouths". Open the stern, and fit a 4″ tip on the bow.
   - Right: "7,612 + 2,812 = 10,424 L/min", since SPEC.md has the outlets add up to the displayed pump flow.
   - Seen: the sum is cut off at "10,42", and the page scrolls sideways. In gallons, only the unit is cut off. It fits at 640 × 360. A desktop window of 600 × 590 also cuts it off, and scrolls sideways.

3. **In the wind's picture, a stream that's blown back buries the recoil's arrow.**
   - Input: in "The wind has a say", set 25 knots from ahead, and tilt the 2″ tip to 75°.
   - Right: an arrow that points dead astern. The wind's ticket has this picture show the recoil, and its case 3 asks for that under a stream that's blown back.
   - Seen: the spray covers it, so "231 lb" labels no arrow that can be made out. With that case's 1″ tip, the arrow does show.

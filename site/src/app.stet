import site
import ./pictures/backdrop { Paints }
import ./story/cover { Cover }
import ./story/curves
import ./story/kickback
import ./story/practice
import ./story/reading
import ./story/sharing
import ./story/summary { Summary }
import ./story/tips
import ./story/walk
import ./story/weather

// The coach may fly 76 streams or more at each move of a drag, and hundreds for a new tip. That's
// too slow as JavaScript.
const config = site.Config { wasm: ["site/src/model/advice"] }

view Page() {
  <main class="dark">
    <Paints/>
    <Cover/>
    <div class="story">
      <div class="contents"><reading.Contents/></div>
      <div class="chapters">
        <tips.Question/>
        <walk.Chapters/>
        <tips.Chapters/>
        <curves.Lesson/>
        <sharing.Lesson/>
        <kickback.Lesson/>
        <weather.Lesson/>
        <practice.Lesson/>
      </div>

      // The stage follows the chapters, so that Tab goes from the drills' controls to "Next drill".
      <div id="stage">
        match reading.chapter {
          :curves => <curves.Scene/>
          :sharing => <sharing.Scene/>
          :recoil => <kickback.Scene/>
          :wind => <weather.Scene/>
          :drills => <practice.Scene/>
          else => <walk.Scene/>
        }
      </div>
    </div>
    <Summary/>
  </main>
}

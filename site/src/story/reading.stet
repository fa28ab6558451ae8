// Follows which chapter the reader has scrolled to.
import page

pub table Chapter | topic: Str        | title: Str {
  guess           | "A question"      | "Which tip throws the farthest?"
  pump            | "The pump"        | "You start with 200 psi"
  flow            | "The pump"        | "Open the valve, and it sags"
  pipe            | "The pipe"        | "The main takes its cut"
  climb           | "The pipe"        | "Every foot up has a price"
  bends           | "The monitor"     | "Water hates corners"
  nozzle          | "The nozzle"      | "What’s left becomes speed"
  tips            | "The plume"       | "Now swap the tip"
  answer          | "The answer"      | "More water, less reach"
  curves          | "The balance"     | "Where pump meets plumbing"
  sharing         | "A second outlet" | "One pump, two mouths"
  recoil          | "Recoil"          | "The water pushes back"
  wind            | "The wind"        | "The wind has a say"
  drills          | "Drills"          | "Your turn on the nozzle"
}

pub var chapter = Chapter.all[0]

task follow_scrolling {
  loop {
    line = reading_line()
    @chapter = Chapter.all.last_where(entry => top_of(entry) <= line) else Chapter.all[0]
    await Window.wait_for(["scroll", "resize"])
  }
}

// The middle of the part of the window that the text has. On a phone, that's below the stage.
fn reading_line() -> F64 {
  height = F64(Window.size().1)
  stage = page.rect("#stage") else return 0.0
  if stage.x < 1.0 { (stage.height + height) / 2.0 } else { height / 2.0 }
}

fn top_of(chapter: Chapter) -> F64 { page.rect("#chapter-{chapter.name}")?.y else F64.infinity() }

// Using a chapter's controls also turns to it, so that their effect is always on the stage.
pub fn turn_to(chosen: Chapter) { @chapter = chosen }

pub view Section(of: Chapter, children: view()) {
  <section
    id="chapter-{of.name}"
    class.current={@chapter == of}
    aria-label={of.title}
    on.input={turn_to(of)}
  >
    <p class="eyebrow">"{Int(of) + 1} · {of.topic}"</p>
    <h2>{of.title}</h2>
    children()
  </section>
}

pub view Contents() {
  <nav aria-label="Chapters">
    for entry in Chapter.all {
      <a
        href="#chapter-{entry.name}"
        title={entry.title}
        aria-label={entry.title}
        aria-current={@chapter == entry}
      ></a>
    }
  </nav>
}

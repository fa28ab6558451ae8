// The reader guesses which tip throws the farthest, tries some, and is told the answer.
import ../model/rig { Tip }
import ../model/trials
import ./controls { TipPicker }
import ./liters_switch
import ./reading { Section }

var guess: Tip? = none
pub var fitted = Tip.two
var tried = Set.of([Tip.two])

live winner = trials.farthest()

// The picture gives nothing away until the reader gets to the answer.
pub live revealed =
  Tip.all.filter(tip => @tried.has(tip) or reading.chapter == :answer).map(trials.of)

fn fit(tip: Tip) {
  @fitted = tip
  @tried.add(tip)
}

pub view Question() {
  <Section of={:guess}>
    <p>
      "There’s a fire at the far end of a pier, and the boat can’t get any closer. In the locker are seven brass tips for the nozzle, from one inch across to four."
    </p>
    <p>"Pick the one that you’d grab."</p>
    <TipPicker label="Your guess" chosen={@guess} on.pick={@guess = value}/>
    <p class="hint" role="status">
      if @guess is some(tip) {
        "The {tip.bore}-inch it is. Scroll on, and see if you’re right."
      } else {
        "Nobody’s keeping score."
      }
    </p>
  </Section>
}

pub view Chapters() {
  <Section of={:tips}>
    <p>
      "Try a wider one, and then a narrower one. Watch the flow, the reach, and how much of the pressure bar is left."
    </p>
    <TipPicker label="Tip" chosen={@fitted} on.pick={fit(value)}/>
    <p class="finding" role="status">{comparison()}</p>
  </Section>
  <Section of={:answer}>
    <p class="finding">{verdict()}</p>
    <p>
      "A wide tip lets more water through, and more water means far bigger losses in the pump, the main and the bends. Little pressure is left to become speed, so the stream is "
      <em>"fat and slow."</em>
    </p>
    <p>
      "A narrow tip keeps nearly all its pressure, but its stream is "
      <em>"fast and thin,"</em>
      " and the air soon tears it apart. The longest throw lies in between."
    </p>
  </Section>
}

fn comparison() -> Text {
  (now, first) = (trials.of(@fitted), trials.of(:two))
  (flow, first_flow) = (liters_switch.unit.convert(now.gpm), liters_switch.unit.convert(first.gpm))
  if now.tip == first.tip {
    return "The 2-inch tip puts {liters_switch.unit.spell_out(flow)} on a spot {now.stream.reach()} feet away. Can you beat that?"
  }

  water = "{liters_switch.unit.show((flow - first_flow).abs())} {if flow > first_flow { "more" } else { "less" }}"
  "The {now.tip.bore}-inch tip delivers {water} than the 2-inch, and lands {first.stream.reach() - now.stream.reach()} feet short of it."
}

fn verdict() -> Text {
  best = @winner.stream.reach()
  answer = "The {@winner.tip.bore}-inch tip throws the farthest, at {best} feet."
  tip = @guess else return answer
  if tip == @winner.tip { return "You called it. {answer}" }
  "{answer} Your pick, the {tip.bore}-inch, reaches {trials.of(tip).stream.reach()}."
}

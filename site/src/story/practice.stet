// The last chapter, in which the reader aims at targets on a pier.
import browser
import icons { Icon }
import widgets/tabs
import ../model/advice
import ../model/aiming
import ../model/drill { Drill }
import ../model/recoil
import ../model/stream
import ../pictures/aimable { Drag }
import ../pictures/harbor { Harbor }
import ../pictures/perspective
import ../pictures/pier { Fire }
import ./coaching { briefing }
import ./controls { MonitorControls }
import ./liters_switch
import ./reading { Section }
import ./stage { FlowSum, Instruments, OutletBars }

const time_to_hold = 2s

var exercise = Drill.first_water
var setup = Drill.first_water.starting_rig()
var is_out = false
var passed = Set<Drill>()

live brief = briefing(@exercise, liters_switch.unit)
live streams = stream.all(@setup, @exercise.range())
live is_dousing = @exercise.judge(@setup) == :dousing
live fire: Fire = if @is_out { :out } else if @is_dousing { :dying } else { :burning }
live remaining = Drill.all.filter(other => not @passed.has(other))

// A drag leaves the plumbing as it was, so the coach's leads aren't looked for again.
live plumbing = @setup.unaimed()
live leads = advice.leads_for(@exercise, @plumbing)

live next_drill: Drill? =
  @remaining.min_by(other => (Int(other) - Int(@exercise)).floor_mod(Drill.all.size))

task put_out {
  run while @is_dousing
  restart on @exercise

  await sleep(time_to_hold)
  @is_out = true
  @passed.add(@exercise)
}

fn begin(chosen: Drill) {
  @exercise = chosen
  @setup = chosen.starting_rig()
  @is_out = false
  reading.turn_to(:drills)
}

// The tabs report only a change of drill, and their clicks don't bubble. So this catches a click on
// its way down to the selected tab. Enter and Space send one too.
fn begin_again_on_press(row: HTMLElement) {
  row.on_click(click => {
    pressed = click.target?.as<Element>()?.closest("[aria-selected=true]")
    if pressed is not none { begin(@exercise) }
  }, capture: true)
}

// The button goes away once it's pressed, so the focus moves on to the new order. The page scrolls
// to that only for a press from the keyboard, which has no clicks.
fn go_on_to(next: Drill, press: PointerEvent) {
  begin(next)
  order = document.query_selector("#chapter-drills [role=tabpanel]") else panic("it's always drawn")
  order.focus(prevent_scroll: press.click_count > 0)
}

fn aim(drag: Drag) {
  place = perspective.place_under(drag.to, @exercise.target().center().up)
  aimed = aiming.laid_on(@setup, drag.outlet, place)
  @setup.monitor(drag.outlet) = aimed
}

pub view Lesson() {
  <Section of={:drills}>
    <tabs.Tabs
      id="drills"
      class="drills"
      aria-label="Drills"
      items={Drill.all}
      selected={@exercise}
      on.select={begin(value)}
      on.mount={begin_again_on_press(element)}
    >
      view label(item) {
        <span class="number" class.done={@passed.has(item)}>
          if @passed.has(item) {
            <Icon name={icons.check}/> <span class="sr-only">"Passed"</span>
          } else {
            <Icon name={icons.flame}/>
          }
          <span class="sr-only">"Drill"</span>
          "{Int(item) + 1}"
        </span>
      }
    </tabs.Tabs>
    <tabs.Panel id="drills">
      <p class="order"><b>"{@brief.name}. "</b> {@brief.order}</p>
    </tabs.Panel>
    <MonitorControls outlet={:bow} monitor={edit @setup.bow} can_aim={true}/>
    <MonitorControls outlet={:stern} monitor={edit @setup.stern} can_aim={true}/>
  </Section>
}

pub view Scene() {
  <Harbor exercise={@exercise} fire={@fire} rig={@setup} streams={@streams} on.aim={aim(value)}/>
  <FlowSum rig={@setup}/>
  <Instruments>
    <Report/>
    <div class="bars"><OutletBars rig={@setup}/></div>
  </Instruments>
}

view Report() {
  live shove = recoil.shove(@streams)

  <div class="report">
    <div>
      <p role="status" class.done={@is_out}>
        if @is_out {
          "Fire out. {@brief.moral}"
          if @next_drill is none { " That’s all seven!" }
        } else {
          {coaching.remark(@exercise, @setup, @leads, unit: liters_switch.unit)}
        }
      </p>
      <small>
        "Recoil: {@shove.pounds().with_commas()} lb of push, {@shove.pound_feet().with_commas()} lb·ft of turn"
      </small>
    </div>
    if @is_out and @next_drill is some(next) {
      <button class="primary" on.click={go_on_to(next, event)}>"Next drill"</button>
    }
  </div>
}

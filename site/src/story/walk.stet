// The chapters that follow the water from the pump to the nozzle.
import ../model/budget { Station }
import ../model/hydraulics
import ../model/jet
import ../model/rig { Monitor, Rig }
import ../model/trials
import ../pictures/lanes { Lanes }
import ../pictures/pressure_bar { PressureBar }
import ../pictures/side_view { Shot, SideView, Tag }
import ../pictures/sketch { Spot }
import ./liters_switch
import ./reading { Chapter, Section }
import ./stage { Figure, Figures, Instruments, PumpFlow }
import ./tips

live flowing = Rig { bow: Monitor { tip: tips.fitted } }
live gauges = hydraulics.gauges(@flowing, :bow) else panic("the bow is open")
live bow_jet = jet.from_outlet(@flowing, :bow) else panic("the bow is open")
live miles_an_hour = (@bow_jet.feet_per_second * 3600.0 / 5280.0).round().to_int_clamped()

view Cost(from: Station, to: Station) {
  <strong class="cost">"{budget.reading(@gauges, from) - budget.reading(@gauges, to)} psi"</strong>
}

pub view Chapters() {
  live flow = liters_switch.unit.read(hydraulics.flows(@flowing)).pump

  <Section of={:pump}>
    <p>
      "Below deck, a diesel spins an impeller that flings seawater outward. With every valve shut, the water has nowhere to go, and the gauge climbs to "
      <strong>"200 pounds per square inch"</strong> "."
    </p>
    <p>
      "That’s all the pressure you’ll ever have. Think of the blue bar as a budget, and watch where it gets spent."
    </p>
  </Section>
  <Section of={:flow}>
    <p>
      "Open the bow valve, with a {@flowing.bow.tip.bore}-inch tip on the nozzle, and "
      <strong>{liters_switch.unit.spell_out(@flow)}</strong>
      " start to move."
    </p>
    <p>
      "A pump can’t give its best pressure and a big flow at once. The more water it moves, the less hard it pushes. You’re down "
      <Cost from={:shutoff} to={:pump}/>
      " before the water has left the engine room."
    </p>
  </Section>
  <Section of={:pipe}>
    <p>
      "The water runs forward through the fire main, rubbing on the pipe all the way. That friction costs "
      <Cost from={:pump} to={:tee}/> "."
    </p>
    <p>
      "Friction goes by the square of the flow: "
      <em>"twice the water, four times the loss."</em>
      " Remember that when you reach for a bigger tip."
    </p>
  </Section>
  <Section of={:climb}>
    <p>
      "The nozzle stands 14 feet above the pump, and water is heavy. Lifting it takes 0.43 psi a foot, or "
      <Cost from={:tee} to={:riser}/>
      " in all."
    </p>
    <p>"It’s the one loss that doesn’t care about flow. A trickle pays the same as a flood."</p>
  </Section>
  <Section of={:bends}>
    <p>
      "The cannon on deck is called a monitor. So that it can swivel and tilt, it sends the water through a valve and a set of tight bends."
    </p>
    <p>
      "Each turn stirs up eddies, and the eddies take another " <Cost from={:riser} to={:tip}/> "."
    </p>
  </Section>
  <Section of={:nozzle}>
    <p>
      "Of the 200 psi that you started with, "
      <strong>"{budget.reading(@gauges, :tip)} psi"</strong>
      " reach the tip. Its taper trades all of that for speed, and the water leaves at "
      <strong>"{@miles_an_hour} miles an hour"</strong> "."
    </p>
    <p>"From here on, nothing pushes it. There’s only gravity, and the air."</p>
  </Section>
}

table shot_for(chapter: Chapter) -> Shot {
  :guess  => Shot { x: 1.0, y: -10.0, zoom: 11.0 }
  :pump   => Shot { x: -12.0, y: -1.0, zoom: 40.0 }
  :flow   => Shot { x: -11.0, y: -2.0, zoom: 32.0 }
  :pipe   => Shot { x: 3.0, y: -7.0, zoom: 18.5 }
  :climb  => Shot { x: 24.0, y: -7.5, zoom: 28.0 }
  :bends  => Shot { x: 24.5, y: -12.8, zoom: 56.0 }
  :nozzle => Shot { x: 33.0, y: -16.5, zoom: 32.0 }
  else    => Shot { x: 111.0, y: -6.0, zoom: 3.2 }
}

table station_for(chapter: Chapter) -> Station {
  :guess or :pump => :shutoff
  :flow           => :pump
  :pipe           => :tee
  :climb          => :riser
  else            => :tip
}

// Where a station's gauge is on the boat, and which way its label lies.
table gauge_place(station: Station) -> (Spot, Spot) {
  :shutoff or :pump => (Spot { x: -9.2 }, Spot { x: 30.0, y: -64.0 })
  :tee              => (Spot { x: 21.0 }, Spot { y: 70.0 })
  :riser            => (Spot { x: 24.0, y: -9.7 }, Spot { x: 140.0 })
  :tip              => (Spot { x: 26.0, y: -15.15 }, Spot { x: -60.0, y: -90.0 })
}

pub view Scene() {
  live station = station_for(reading.chapter)
  live is_outside = reading.chapter is :tips | :answer
  live shot = shot_for(reading.chapter)
  live shown = Rig { bow: Monitor { ..@flowing.bow, is_open: @station != :shutoff } }

  <SideView
    rig={@shown}
    shot={@shot}
    is_cut_open={not @is_outside and reading.chapter != :guess}
    focus={if reading.chapter == :nozzle { none } else { @station }}
    label="The fireboat from the side, with her pump, pipes and bow monitor"
  >
    if @is_outside {
      <Lanes
        trials={tips.revealed}
        fitted={tips.fitted}
        zoom={@shot.zoom}
        unit={liters_switch.unit}
      />
    } else if reading.chapter != :guess {
      <GaugeTags reached={@station} zoom={@shot.zoom}/>
    }
  </SideView>
  <Figures>
    <PumpFlow rig={@shown}/>
    if @is_outside {
      <Figure label="Reach" amount={trials.of(tips.fitted).stream.reach()} unit="ft"/>
    }
  </Figures>
  <Instruments>
    <PressureBar label={@station.label} rig={@flowing} outlet={:bow} reached={@station}/>
  </Instruments>
}

view GaugeTags(reached: Station, zoom: F64) {
  for station in Station.all {
    // Once the valve is open, the pump's gauge no longer shows its shutoff pressure.
    if station == reached or (reached.has_passed(station) and station != :shutoff) {
      (at, offset) = gauge_place(station)
      <Tag
        at={at}
        offset={offset}
        zoom={zoom}
        text="{budget.reading(@gauges, station)} psi"
        is_current={station == reached}
      />
    }
  }
  if reading.chapter == :nozzle {
    <Tag
      at={Spot { x: 32.0, y: -18.6 }}
      offset={Spot { x: 50.0, y: 80.0 }}
      zoom={zoom}
      text="{@miles_an_hour} mph"
    />
  }
}

import fields
import extra/data_table
import ../model/metering { FlowUnit }
import ../model/rig { Tip }
import ../model/trials
import ./liters_switch { LitersSwitch }

pub view Summary() {
  <footer>
    <p class="eyebrow">"Before you go on watch"</p>
    <h2>"Three things to take aboard"</h2>
    <div class="lessons">
      <div>
        <h3>"Pressure is a budget"</h3>
        <p>
          "The more water you ask for, the more is spent before the tip. A second outlet spends from the same purse."
        </p>
      </div>
      <div>
        <h3>"Fit the tip to the job"</h3>
        <p>
          "In still air, the biggest tip gives the most water and the least reach. Use the widest one that still gets to the fire."
        </p>
      </div>
      <div>
        <h3>"Tell the helm first"</h3>
        <p>
          "Every stream pushes the boat the other way. One that’s thrown sideways from the bow or the stern turns her, too."
        </p>
      </div>
    </div>
    <div class="reference">
      <PocketCard/>
      <div>
        <h3>"About the model"</h3>
        <p>
          "The boat is invented, but flow and recoil follow the fire service’s formulas for a smooth-bore tip that’s "
          <i>"d"</i>
          " inches across."
        </p>
        <p class="formula">
          "gpm = 29.7 × " <i>"d"</i> "² × √psi" <br/> "pounds = 1.57 × " <i>"d"</i> "² × psi"
          if liters_switch.unit == :liters { <br/> "L/min = 3.785 × gpm" }
        </p>
        <p>
          "The air drags on a stream as it moves through it, and more so the thinner it is. The wind is steady, level and the same at every height, and doesn’t move the boat. It blows only in its own chapter and the last two drills, so the pocket card is for still air."
        </p>
        <p>
          "A real wind gusts, and tears a stream into spray. A bigger pump and wider pipes would favor a wider tip. For a real boat, go by her own pump chart."
        </p>
      </div>
    </div>
  </footer>
}

data Row { tip: Tip, flow: Int, pressure: Int, reach: Int, recoil: Int }
Row is fields.Fields

fn row_for(tip: Tip, unit: FlowUnit) -> Row {
  trial = trials.of(tip)
  Row {
    tip,
    flow: unit.convert(trial.gpm),
    pressure: trial.psi,
    reach: trial.stream.reach(),
    recoil: trial.stream.jet.reaction,
  }
}

view PocketCard() {
  live columns = [
    data_table.column("tip", "Tip", sortable: false),
    data_table.column("flow", "Flow, {liters_switch.unit.symbol}", numeric: true),
    data_table.column("pressure", "At tip, psi", numeric: true),
    data_table.column("reach", "Reach, ft", numeric: true),
    data_table.column("recoil", "Recoil, lb", numeric: true),
  ]
  live rows = Tip.all.map(tip => row_for(tip, liters_switch.unit))
  live card = data_table.table(@rows, row => row.tip.name, @columns)

  <div>
    <h3>"Pocket card"</h3>
    <p>"The bow monitor alone, at full throttle and 30° up. Recoil is along the barrel."</p>
    <p><LitersSwitch/></p>
    <data_table.Table table={@card} label="Pocket card" cards={false}>
      view cell(row, field) {
        match field {
          "tip" => "{row.tip.label()}"
          "flow" => "{row.flow.with_commas()}"
          "recoil" => "{row.recoil.with_commas()}"
          else => "{@card.cell_text(row, field)}"
        }
      }
    </data_table.Table>
  </div>
}

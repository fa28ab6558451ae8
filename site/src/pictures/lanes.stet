import ../model/metering { FlowUnit }
import ../model/rig { Tip }
import ../model/trials { Trial }
import ./sketch { from_side, points }

// Compares tips, over the side view. Each has a faint arc, and a lane in the water that's as long
// as its reach and as thick as its flow.
pub view Lanes(trials: [Trial], fitted: Tip, zoom: F64, unit: FlowUnit) {
  // The reaches are listed past the longest lane, where no arc's guide line comes down.
  longest = trials.max_by(trial => trial.stream.end().ahead) else return
  margin = from_side(longest.stream.end()).x * zoom + 10.0

  // Liters take more room than gallons, so the tips make way.
  indent = if unit == :liters { 211.0 } else { 204.0 }

  <g class="in-{unit.name}" transform="scale({1.0 / zoom})">
    for trial in trials {
      line = trial.stream.points.map(point => from_side(point) * zoom)
      (start, end) = (line[0].x, line[line.size - 1].x)
      y = 52.0 + 38.0 * F64(Int(trial.tip))
      <g class="lane" class.fitted={trial.tip == fitted}>
        <polyline class="arc" points="{points(line)} {end},{y}"/>
        <line x1={start} x2={end} y1={y} y2={y} stroke-width={F64(trial.gpm) / 90.0}/>
        <text x={start - indent} y={y}>{trial.tip.label()}</text>
        <text x={start - 12.0} y={y} text-anchor="end">{unit.show(unit.convert(trial.gpm))}</text>
        <text x={margin} y={y}>"{trial.stream.reach()} ft"</text>
      </g>
    }
  </g>
}

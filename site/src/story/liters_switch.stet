// The unit that every flow on the page is shown in.
import ../model/metering { FlowUnit }

var is_in_liters = false

pub live unit: FlowUnit = if @is_in_liters { :liters } else { :gallons }

// However many of these are drawn, they're one setting.
pub view LitersSwitch() {
  <label class="liters">
    <input type="checkbox" role="switch" checked={edit @is_in_liters}/>
    "Flows in liters"
  </label>
}

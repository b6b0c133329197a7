// The controls above the chart.
import icons { Icon }
import ./samples { Sample }
import ./state

pub view Toolbar() {
  <div class="row">
    <DayPicker/>
    <button disabled={not state.sounding.is_adjusted()} on.click={state.restore()}>
      <Icon name={icons.sunrise}/>"Restore morning"
    </button>
  </div>
}

view DayPicker() {
  <select aria-label="Sounding" value={state.desk.day} on.change={state.open(value)}>
    for sample in Sample.all { <option value={sample.name}>{sample.title}</option> }
  </select>
}

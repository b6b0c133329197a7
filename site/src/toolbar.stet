// The controls above the chart.
import ./samples { Sample }
import ./state

pub view DayPicker() {
  <select aria-label="Sounding" value={state.desk.day} on.change={state.open(value)}>
    for sample in Sample.all { <option value={sample.name}>{sample.title}</option> }
  </select>
}

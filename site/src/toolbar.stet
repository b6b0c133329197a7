// The controls above the chart.
import icons { Icon }
import ./gesture { Tool }
import ./samples { Sample }
import ./state

pub view Toolbar() {
  <div class="row">
    <DayPicker/>
    <button
      class="icon"
      aria-label="Undo"
      data-tip="Undo"
      disabled={not state.history.can_undo()}
      on.click={state.step_back()}
    >
      <Icon name={icons.undo_2}/>
    </button>
    <button
      class="icon"
      aria-label="Redo"
      data-tip="Redo"
      disabled={not state.history.can_redo()}
      on.click={state.step_forward()}
    >
      <Icon name={icons.redo_2}/>
    </button>
    <button disabled={not state.sounding.is_adjusted()} on.click={state.restore()}>
      <Icon name={icons.sunrise}/>"Restore morning"
    </button>
  </div>
}

view DayPicker() {
  <select aria-label="Sounding" value={state.desk.day} on.change={state.open(value)}>
    for sample in Sample.all { <option value={sample.name}>{sample.title}</option> }
  </select>
}

pub view ToolPicker() {
  <div class="segmented" role="group" aria-label="Tool">
    for tool in Tool.all {
      <button class="small" aria-pressed={state.tool == tool} on.click={state.choose_tool(tool)}>
        {tool.label}
      </button>
    }
  </div>
}

// The controls above the chart.
import browser
import icons { Icon }
import ./dragging
import ./gesture { Tool }
import ./import_dialog { ImportDialog }
import ./readings_text { write_readings }
import ./samples { Sample }
import ./state

pub view Toolbar() {
  <div class="row toolbar">
    <DayPicker/>
    <ImportButton/>
    <button
      class="icon"
      aria-label="Undo"
      data-tip="Undo"
      disabled={not state.history.can_undo()}
      on.click={state.step_back()}
    >
      <Icon name={icons.undo_2}/>
    </button>
    <button
      class="icon"
      aria-label="Redo"
      data-tip="Redo"
      disabled={not state.history.can_redo()}
      on.click={state.step_forward()}
    >
      <Icon name={icons.redo_2}/>
    </button>
    <button
      aria-label="Restore morning"
      disabled={not state.sounding.is_adjusted()}
      on.click={state.restore()}
    >
      <Icon name={icons.sunrise} class="wide-only"/>
      <span>"Restore"<span class="wide-only">" morning"</span></span>
    </button>
  </div>
}

view DayPicker() {
  <select aria-label="Sounding" value={state.desk.day} on.change={state.open(value)}>
    for sample in Sample.all { <option value={sample.name}>{sample.title}</option> }
    if state.desk.has_own() { <option value="">"Your readings"</option> }
  </select>
}

view ImportButton() {
  var is_open = false

  <button aria-label="Import" on.click={@is_open = true}>
    <Icon name={icons.upload}/><span class="wide-only">"Import"</span>
  </button>
  if @is_open { <ImportDialog on.close={@is_open = false}/> }
}

pub view DownloadButton() {
  <button
    class="small end"
    on.click={Files.download(File([write_readings(state.profile)], "sounding.csv"))}
  >
    <Icon name={icons.download}/>"Download"
  </button>
}

pub view ToolPicker() {
  <div class="segmented" role="group" aria-label="Tool">
    for tool in Tool.all {
      <button
        class="small"
        aria-pressed={dragging.tool == tool}
        on.click={dragging.choose_tool(tool)}
      >
        {tool.label}
      </button>
    }
  </div>
}

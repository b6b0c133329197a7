// The controls above the chart.
import browser
import icons { Icon }
import ./dragging
import ./gesture { Tool }
import ./import_dialog { ImportDialog }
import ./readings_text { write_readings }
import ./samples { Sample }
import ./saved
import ./shown

pub view Toolbar() {
  <div class="row toolbar">
    <DayPicker/>
    <ImportButton/>
    <button
      class="icon"
      aria-label="Undo"
      data-tip="Undo"
      disabled={not saved.history.can_undo()}
      on.click={saved.step_back()}
    >
      <Icon name={icons.undo_2}/>
    </button>
    <button
      class="icon"
      aria-label="Redo"
      data-tip="Redo"
      disabled={not saved.history.can_redo()}
      on.click={saved.step_forward()}
    >
      <Icon name={icons.redo_2}/>
    </button>
    <button
      aria-label="Restore morning"
      disabled={not saved.sounding.is_adjusted()}
      on.click={saved.restore()}
    >
      <Icon name={icons.sunrise} class="wide-only"/>
      <span>"Restore"<span class="wide-only">" morning"</span></span>
    </button>
  </div>
}

view DayPicker() {
  <select aria-label="Sounding" value={saved.desk.day} on.change={saved.open(value)}>
    for sample in Sample.all { <option value={sample.name}>{sample.title}</option> }
    if saved.desk.has_own() { <option value="">"Your readings"</option> }
  </select>
}

view ImportButton() {
  var is_open = false

  <button aria-label="Import" on.click={@is_open = true}>
    <Icon name={icons.upload}/><span class="wide-only">"Import"</span>
  </button>
  if @is_open { <ImportDialog on.close={@is_open = false}/> }
}

pub view DownloadButton() {
  <button
    class="small end"
    on.click={Files.download(File([write_readings(shown.readings)], "sounding.csv"))}
  >
    <Icon name={icons.download}/>"Download"
  </button>
}

pub view ToolPicker() {
  <div class="segmented" role="group" aria-label="Tool">
    for tool in Tool.all {
      <button
        class="small"
        aria-pressed={dragging.tool == tool}
        on.click={dragging.choose_tool(tool)}
      >
        {tool.label}
      </button>
    }
  </div>
}

// Takes the forecaster's own readings, pasted or from a file.
import uploads
import widgets/dialog
import ./readings_text { parse_readings }
import ./saved

// This outlasts the dialog, so that closing it by mistake loses no typing.
var text = ""

pub view ImportDialog(on.close) {
  var complaint = ""

  action read_file(file: File) {
    restart if running

    @complaint = ""
    if await Files.read_text(file) is some(content) {
      @text = content
    } else {
      @complaint = "That file couldn't be read as text."
    }
  }

  fn submit() {
    readings = parse_readings(@text) catch error {
      place: Text = if error.line is some(line) { "Line {line}: " } else { "" }
      @complaint = "{place}{error.problem.message}"
      return
    }

    saved.open_own(readings)
    on.close()
  }

  <dialog.Dialog aria-labelledby="import-title" on.close={on.close()}>
    <form on.submit={submit()}>
      <h2 id="import-title">"Use your own readings"</h2>
      <label>
        "Height in meters, temperature and dew point in °C"
        <textarea
          id="readings-text"
          placeholder="350, 24.5, 18.0\n900, 20.1, 15.2\n3000, 7.4, -3.0"
          spellcheck="false"
          style.height="12rem"
          value={edit @text}
          on.input={@complaint = ""}
        ></textarea>
        <small>
          "Give a line for each level, from the ground up. Heights are above sea level."
        </small>
      </label>
      if saved.desk.has_own() {
        <p class="muted">"These replace the readings that you imported before."</p>
      }
      if @complaint != "" { <p class="alert danger" role="alert">{@complaint}</p> }
      <footer>
        <uploads.FileButton
          accept=".csv,.tsv,.txt"
          multiple={false}
          on.files={for file in value { read_file(file) }}
        >
          "Open a file"
        </uploads.FileButton>
        <button type="button" on.click={on.close()}>"Cancel"</button>
        <button class="primary">"Use these"</button>
      </footer>
    </form>
  </dialog.Dialog>
}

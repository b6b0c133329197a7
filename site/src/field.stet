// A field for typing a number.
import browser
import ./keys

// A field keeps the undo keys only while it has typing to take back. Any further, and the browser's
// undo would change the text but not the readings.
pub view Field(reading: Str, ...input) {
  // The reading as she spelled it, such as "3" for 3.0.
  var entered: Text? = none

  fn press(key: KeyEvent, text: Str) {
    if @entered is none { @entered = text }
    if text == reading or @entered == text { keys.press(KeyEvent { ..key, in_text_field: false }) }
  }

  <input
    ...
    on.focus={@entered = value}
    on.change={@entered = none}
    on.keydown={press(event, value)}
  />
}

// A mouse's press ends an entry by taking the focus, but a finger's slide doesn't. So a slide or a
// drag awaits this first, or the entry would be made after it. No input comes during the wait.
pub fn finish_entry() {
  field = document.query_selector("input:focus:not([type=range])") else return
  field.blur()
  await next_draw()
}

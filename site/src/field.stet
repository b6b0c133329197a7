// A field for typing a number.
import ./keys

// A field keeps the undo keys only while it has typing to take back. Any further, and the browser's
// undo would change the text but not the readings.
pub view Field(reading: Str, ...input) {
  // The reading as she spelled it, such as "3" for 3.0.
  var entered: Text? = none

  fn press(key: KeyEvent, text: Str) {
    if @entered is none { @entered = text }
    if text == reading or @entered == text { keys.press(KeyEvent { ..key, in_text_field: false }) }
  }

  <input
    ...
    on.focus={@entered = value}
    on.change={@entered = none}
    on.keydown={press(event, value)}
  />
}

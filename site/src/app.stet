import widgets/toasts
import widgets/tooltips
import ./aloft { AirAloft }
import ./chart { Chart, Legend }
import ./framing
import ./guide { Guide }
import ./high { AfternoonHigh }
import ./keys
import ./readings_table { ReadingsTable }
import ./readings_text { parse_readings }
import ./report { Report }
import ./saved
import ./sky { Sky }
import ./slot
import ./surface { SurfaceAir }
import ./toolbar { DownloadButton, ToolPicker, Toolbar }

// No handler, now or later, saves a desk without going through the rules in change.stet.
claim never uses Storage.set except [saved.make]

// Nor does one import readings that were refused, or any but those that were read.
claim before saved.open_own(readings) { parse_readings returned readings }

view Page() {
  <main on.keydown={keys.press(event)}>
    <header class="masthead">
      <hgroup>
        <h1>"Weather Balloon Profile"</h1>
        <p>"Drag the dots. Will a bubble of air stall, make a cloud or keep climbing?"</p>
      </hgroup>
      <Toolbar/>
    </header>
    if slot.is_unreadable {
      <p class="alert danger" role="alert">
        "Your saved work couldn't be read. Try reloading first, since any change here will replace it."
      </p>
    }
    <section class="panel" aria-label="Chart">
      <div class="caption">
        <p>
          {saved.desk.day?.story else "These are your own readings, which stay on this device."}
        </p>
        <ToolPicker/>
      </div>
      <div class="stage"><Chart/><Sky frame={framing.frame}/></div>
      <AfternoonHigh/>
      <AirAloft/>
      <Legend/>
    </section>
    <div class="sidebar"><Report/><SurfaceAir frame={framing.frame}/></div>
    <section class="panel" aria-labelledby="readings-title">
      <div class="caption"><h2 id="readings-title">"The readings"</h2><DownloadButton/></div>
      <ReadingsTable/>
    </section>
    <Guide/>
    <toasts.ToastList/>
    <tooltips.Tooltips/>
  </main>
}

import ./chart { Chart, Legend }
import ./report { Report }
import ./state
import ./toolbar { DayPicker }

view Page() {
  <main>
    <header class="masthead">
      <hgroup>
        <h1>"Weather Balloon Profile"</h1>
        <p>"Will a rising bubble of air stall, make a cloud or keep climbing?"</p>
      </hgroup>
      <div class="row"><DayPicker/></div>
    </header>
    <section class="panel" aria-label="Chart">
      <div class="caption"><p>{state.desk.day.story}</p></div>
      <div class="stage"><Chart/></div>
      <Legend/>
    </section>
    <div class="sidebar"><Report/></div>
  </main>
}

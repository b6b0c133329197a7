import ./chart { Chart, Legend }

view Page() {
  <main>
    <header class="masthead">
      <hgroup>
        <h1>"Weather Balloon Profile"</h1>
        <p>"Will a rising bubble of air stall, make a cloud or keep climbing?"</p>
      </hgroup>
    </header>
    <section class="panel" aria-label="Chart">
      <div class="stage"><Chart/></div>
      <Legend/>
    </section>
  </main>
}

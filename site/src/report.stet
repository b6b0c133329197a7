// The verdict and the figures.
import ./state
import ./wording { Figure }

pub view Report() {
  verdict = wording.verdict(state.forecast)

  <section class="panel" aria-label="Forecast">
    <div class="verdict" class.stormy={state.forecast.fate.breaks_through()}>
      <h2 aria-live="polite">{verdict.headline}</h2>
      <p>{verdict.detail}</p>
    </div>
    <dl>
      for figure in Figure.all {
        <div id="figure-{figure.name}">
          <dt>{figure.label}</dt>
          <dd class="value">{figure.value(state.forecast)}</dd>
          <dd class="note">{figure.note(state.forecast, state.profile.surface().temperature)}</dd>
        </div>
      }
      <div id="figure-high">
        <dt>"Afternoon high to break through"</dt>
        <dd class="value">{wording.high_value(state.high_needed)}</dd>
        <dd class="note">{wording.high_note(state.high_needed)}</dd>
      </div>
    </dl>
  </section>
}

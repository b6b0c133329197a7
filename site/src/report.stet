// The verdict and the figures.
import ./state
import ./wording { Figure }

pub view Report() {
  verdict = wording.verdict(state.forecast)
  surface = state.profile.surface().temperature

  <section class="panel" aria-label="Forecast">
    <div class="verdict" class.stormy={state.forecast.fate.breaks_through()}>
      <h2 aria-live="polite">{verdict.headline}</h2>
      <p>{verdict.detail}</p>
    </div>
    <dl>
      for figure in Figure.all {
        <div id="figure-{figure.name}">
          <dt>{figure.label}</dt>
          <dd class="value">{figure.value(state.forecast, state.high_needed)}</dd>
          <dd class="note">{figure.note(state.forecast, state.high_needed, surface)}</dd>
        </div>
      }
    </dl>
  </section>
}

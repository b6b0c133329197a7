// The verdict and the figures.
import ./shown
import ./wording { Figure }

pub view Report() {
  verdict = wording.verdict(shown.forecast)
  surface = shown.readings.surface().temperature

  <section class="panel" aria-label="Forecast">
    <div class="verdict" class.stormy={shown.forecast.fate.breaks_through()}>
      <h2 aria-live="polite">{verdict.headline}</h2>
      <p>{verdict.detail}</p>
    </div>
    <dl>
      for figure in Figure.all {
        <div id="figure-{figure.name}">
          <dt>{figure.label}</dt>
          <dd class="value">{figure.value(shown.forecast, shown.high_needed)}</dd>
          <dd class="note">{figure.note(shown.forecast, shown.high_needed, surface)}</dd>
        </div>
      }
    </dl>
  </section>
}

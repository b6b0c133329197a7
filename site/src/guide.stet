import ./fate { starting_energy, towering_depth }
import ./layers { least_warmth }

pub view Guide() {
  <section class="guide" aria-labelledby="guide-title">
    <h2 id="guide-title">"How to read it"</h2>
    <p>
      <strong>"The chart leans. "</strong>
      "Each slanted line is one temperature, and the blue one is freezing. Heights are above the "
      "ground. Drag a dot sideways, or a grip at the right up and down. The arrow keys work too."
    </p>
    <p>
      <strong>"The bubble is surface air. "</strong>
      "It cools by 9.8° for each kilometer that it rises, until it saturates at the cloud base. "
      "Above that, condensing water warms it, so it cools more slowly."
    </p>
    <p>
      <strong>"Orange lifts it, and blue holds it down. "</strong>
      "It leaves the ground with {starting_energy} J/kg, spends that where it's colder than the air, "
      "and earns more where it's a warm cloud. A cloud that settles ends where the bubble was last "
      "warm, or where its energy runs out if it never was."
    </p>
    <p>
      <strong>"Breaking through. "</strong>
      "A cloud towers if the bubble was last warm at least {towering_depth / 1000} km above its base. "
      "One that just coasts that far makes a cloud, then stalls. A bubble is also through if it "
      "gets to the highest reading with energy left. Its top is then unknown, unless it's no longer "
      "warmer than the air and its cloud already towers."
    </p>
    <p>
      <strong>"Slight warmth doesn't count. "</strong>
      "A warm layer of cloud with less than {least_warmth} J/kg is still shaded, and the bubble still "
      "gains its energy. But it counts for nothing in the rising energy, the lid, where the bubble "
      "was last warm, or how far it would reach past the lid. A top can still jump where a layer "
      "passes {least_warmth} J/kg, or where the bubble just clears a lid."
    </p>
    <p>
      <strong>"It never mixes with the air around it. "</strong>
      "So the only dew point that changes its path is the one at the ground, and moisture aloft "
      "only matters when an afternoon mixes it down. Real clouds take in dry air, and are weaker "
      "and shorter than these."
    </p>
    <p>
      <strong>"The afternoon high stirs the lowest air. "</strong>
      "That layer cools by 9.8° a kilometer from the high, up to where it meets the unmixed "
      "temperatures, and its moisture is spread evenly. Each high starts from the unmixed readings "
      "again. If you adjust a mixed afternoon in any other way, it becomes your unmixed readings."
    </p>
    <p>
      <strong>"The two warmths differ. "</strong>
      "The surface warmth heats only the ground, so the bubble keeps all its moisture. The "
      "afternoon high also mixes in the air above, which is usually drier. That raises the cloud "
      "base, so it usually takes more warmth to break through."
    </p>
    <p>
      <strong>"Air aloft rises ahead of a front, and sinks under high pressure. "</strong>
      "A lift raises the levels between the ground and the highest reading by 100 m, and takes "
      "1.0° from their temperatures and 0.2° from their dew points, which are the rates for clear "
      "air. A sink does the opposite, and a level with no room stops short."
    </p>
  </section>
}

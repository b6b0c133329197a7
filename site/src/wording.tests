import ./samples { Sample }

// The headline, and then the cloud's base and top, the rising energy, the lid and the warmth.
fn morning_report(sample: Sample) -> Text {
  forecast = Forecast(sample.readings())
  figures = Figure.all.map(figure => figure.value(forecast))
  "{verdict(forecast).headline}: {figures.join("; ")}"
}

// forecast.tests checks the numbers behind these against the reference.
test morning_report {
  :loaded_gun   => "It makes a cloud, then stalls: 820 m; 1,290 m; 2,545 J/kg; 105 J/kg; 33.6 °C"
  :fair_weather => "It makes a cloud, then stalls: 1,130 m; 2,080 m; 38 J/kg; 0 J/kg; 32.6 °C"
  :tropical     => "It keeps climbing: 700 m; 14,550 m; 2,543 J/kg; 8 J/kg; 29.3 °C"
  :desert       => "It stalls in clear air: 2,540 m; No cloud; 0 J/kg; –; 33.3 °C"
  :winter_fog   => "It makes fog, then stalls: 0 m; 340 m; 0 J/kg; –; 30.3 °C"
  :early_burst  => "It keeps climbing: 1,140 m; Unknown; At least 811 J/kg; 7 J/kg; 27.8 °C"
}

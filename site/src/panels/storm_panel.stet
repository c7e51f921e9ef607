// The side panel for the storm, the soil and what a tree needs.
import ../grove/plan { least_need, most_need }
import ../map/probe { DropFields }
import ../state/document
import ../state/results
import ../water/storm { Soil, Storm, fewest_minutes, least_rain_mm, most_minutes, most_rain_mm }
import ../words
import ./controls { Slider }
import ./tree_list { Tally }

table Preset | label: Str         | rainfall: Storm {
  shower     | "Sharp shower"     | Storm { mm: 15, minutes: 20 }
  autumn     | "Autumn storm"     | Storm { mm: 30, minutes: 60 }
  cloudburst | "Cloudburst"       | Storm { mm: 55, minutes: 40 }
  winter     | "Long winter rain" | Storm { mm: 40, minutes: 180 }
}

pub view StormPanel() {
  <h2>"The storm"</h2>
  <StormChoice chosen={results.weather.storm}/>
  <SoilChoice soil={results.weather.soil} chosen={results.weather.storm}/>
  <Slider
    label="A tree needs"
    amount={results.weather.need}
    shown={words.litres(results.weather.need)}
    low={least_need}
    high={most_need}
    step={50}
    on.slide={document.preview(it => it.weather.need = value)}
  />
  <hr/>
  <Tally/>
  <hr/>
  <DropFields/>
}

view StormChoice(chosen: Storm) {
  <div class="presets">
    for preset in Preset.all {
      <button
        aria-label={preset.label}
        aria-pressed={preset.rainfall == chosen}
        on.click={document.change(it => it.weather.storm = preset.rainfall)}
      >
        {preset.label}
        <small>"{preset.rainfall.mm} mm in {words.minutes(preset.rainfall.minutes)}"</small>
      </button>
    }
  </div>
  <div class="sliders">
    <Slider
      label="Rain"
      amount={chosen.mm}
      shown="{chosen.mm} mm"
      low={least_rain_mm}
      high={most_rain_mm}
      on.slide={document.preview(it => it.weather.storm.mm = value)}
    />
    <Slider
      label="Lasting"
      amount={chosen.minutes}
      shown={words.minutes(chosen.minutes)}
      low={fewest_minutes}
      high={most_minutes}
      step={10}
      on.slide={document.preview(it => it.weather.storm.minutes = value)}
    />
  </div>
}

view SoilChoice(soil: Soil, chosen: Storm) {
  soaked = (F64(chosen.soaked(soil, chosen.minutes)) / 1000.0).round_to(1)

  <label>
    "Soil"
    <select
      aria-label="Soil"
      value={soil}
      on.change={document.change(it => it.weather.soil = value)}
    >
      for option in Soil.all { <option value={option.name}>{option.label}</option> }
    </select>
    <small class="soaking">
      "It takes {soil.first_mm} mm at once, and then {soil.mm_an_hour} mm an hour. "
      "So {soaked} mm soak in, and {(F64(chosen.mm) - soaked).round_to(1)} mm run."
    </small>
  </label>
}

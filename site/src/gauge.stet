// The gauge, which sets the pull on a thread against the grip that holds it.
import ./readout { Readout }

// The bar's full length, in grams. It's a little over the grip on the longest thread.
const full_scale = 260

fn percent(grams: Int) -> Int { min(grams, full_scale) * 100 / full_scale }

pub view Gauge(readout: Readout) {
  dye = readout.dye

  <div class="gauge gauge-{readout.strain.name}">
    <p class="gauge-title">
      <span class="dye" style.background-color="{dye.css_color()}"></span>
      <strong id="thread">"{dye.label} {readout.axis.name}"</strong>
      <span id="strain">{readout.strain.label}</span>
    </p>
    <div class="gauge-bar" aria-hidden="true">
      <span class="gauge-grip" style.width="{percent(readout.grip)}%"></span>
      <span class="gauge-pull" style.width="{percent(readout.pull)}%"></span>
    </div>
    <p class="gauge-figures">
      <span id="pull">"Pull {readout.pull} g"</span>
      <span id="grip">
        "Grip {readout.grip} g, from {readout.crossings().with_noun("crossing", "crossings")}"
      </span>
    </p>
  </div>
}

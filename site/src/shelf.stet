// The buttons that spread out a fresh blanket, one for each plaid.
import ./plaid { Plaid }
import ./session

const swatch_threads = 30

pub view Shelf() {
  <div class="shelf" role="group" aria-labelledby="shelf-title">
    <span id="shelf-title">"Fresh blanket"</span>
    for plaid in Plaid.all {
      <button
        class="plain"
        aria-label="Fresh {plaid.label} blanket"
        data-tip={plaid.label}
        on.click={session.send(:spread(plaid))}
      >
        <Swatch plaid={plaid}/>
      </button>
    }
  </div>
}

view Swatch(plaid: Plaid) {
  <svg
    viewBox="0 0 {swatch_threads} {swatch_threads}"
    aria-hidden="true"
    shape-rendering="crispEdges"
  >
    for place in 0..swatch_threads {
      color = plaid.dye_at(place, swatch_threads).css_color()
      <rect x={place} width="1" height={swatch_threads} fill="{color}"/>
    }
    for place in 0..swatch_threads {
      color = plaid.dye_at(place, swatch_threads).css_color()
      <rect y={place} width={swatch_threads} height="1" fill="{color}" fill-opacity="0.5"/>
    }
  </svg>
}

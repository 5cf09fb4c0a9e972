// What the panel shows for Darn: the yarn that's on the ball, Mend, and a hint or a notice.
import ./keyboard
import ./notice { usual_hint }
import ./picnic { Skein }
import ./session

pub view DarnPanel() {
  live words = session.notice?.message() else usual_hint(session.chosen_dye)

  <div class="darn-panel">
    if not session.skeins.is_empty() {
      <div class="skeins" role="group" aria-label="Yarn on the ball">
        <span class="counts" aria-hidden="true"><span>"wefts"</span><span>"warps"</span></span>
        for skein in session.skeins { <SkeinButton skein={skein}/> }
      </div>
    }
    <p id="hint" class.darn-notice={session.notice is not none} aria-live="polite">{@words}</p>
    <button
      class="plain mend"
      data-tip="Darn every run"
      data-tip-keys={keyboard.mend_key.upper_ascii()}
      on.click={session.send(:mend)}
    >
      "Mend"
    </button>
  </div>
}

view SkeinButton(skein: Skein) {
  dye = skein.dye
  counts = "{skein.wefts.with_noun("weft", "wefts")} and {skein.warps.with_noun("warp", "warps")}"

  <button
    class="plain"
    aria-label="{dye.label}, {counts}"
    data-tip={dye.label}
    aria-pressed={session.chosen_dye == dye}
    on.click={session.send(:pick(dye))}
  >
    <span class="dye" style.background-color="{dye.css_color()}"></span>
    <span class="counts"><span>"{skein.wefts}"</span><span>"{skein.warps}"</span></span>
    <span class="dye-name">{dye.label}</span>
  </button>
}

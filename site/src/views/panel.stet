// What's happening now, and what can be done about it.
import ../rules/web { Material }
import ../state/nights
import ../state/spinning { Pace }
import ./dusk { Dusk }
import ./jar { Jar }
import ./words { meters, tally, tell_mends }

pub view Panel() {
  <section class="panel stack" aria-label="Tonight" tabindex="-1">
    match nights.phase {
      :dusk => <Dusk/>
      :night => if spinning.material is some(material) {
        <Spinning material={material}/>
      } else {
        <Jar/>
      }
      :dawn => <Dawn/>
    }
    <Silk/>
  </section>
}

table task_of(material: Material) -> Str {
  :wood or :frame => "She carries a thread from twig to twig, to make the frame."
  :spoke          => "She runs the spokes out from the hub, on each side in turn."
  :hub            => "She binds the spokes together at the hub."
  :sticky         => "She winds the sticky spiral, from the outside in."
}

view Spinning(material: Material) {
  <h2>"She’s spinning"</h2>
  <p role="status" class="lead">{task_of(material)}</p>
  <div class="row">
    <div class="segmented" role="group" aria-label="Pace">
      for pace in Pace.all {
        <button aria-pressed={pace == spinning.pace} on.click={spinning.set_pace(pace)}>
          {pace.label}
        </button>
      }
    </div>
    <button class="end" on.click={spinning.finish()}>"Skip ahead"</button>
  </div>
}

view Dawn() {
  <h2>"Dawn {nights.number}"</h2>
  <p class="lead">"{tally(nights.strikes)}. The dew has settled, and this web is yours to keep."</p>
  if nights.hunt is some(hunt) and not hunt.holes.is_empty() {
    <p class="mends">{tell_mends(hunt.web.mending_silk())}</p>
  }
  <div class="row">
    <a href="#collection">"See the collection"</a>
    <button class="primary end" on.click={nights.begin_evening()}>"Next evening"</button>
  </div>
}

view Silk() {
  orb = nights.orb else return

  <label class="silk">
    <span>"Silk"</span>
    <progress max={orb.web.supply} value={spinning.silk_used}></progress>
    <span>"{meters(spinning.silk_used)} of {meters(orb.web.supply)}"</span>
  </label>
}

// Choosing insects, and what became of them.
import browser
import ../paint/brush { Brush, keep_painted, pane }
import ../paint/prey { paint_insect }
import ../rules/design { threads_to_hold }
import ../rules/insects { Insect }
import ../rules/sector { Sector }
import ../state/feeding
import ../state/nights
import ./words

table nature_of(insect: Insect) -> Str {
  :gnat   => "A gnat slips through unless the mesh is fine."
  :fly    => "A fly is an easy meal for any mesh."
  :moth   => "A moth is a feast, but may tear free."
  :beetle => "A beetle smashes all but the strongest mesh."
}

// How tonight's extra spokes help against a heavy insect.
fn tell_strain(insect: Insect) -> Text {
  rule = "It takes {insect.grip} threads to hold, and one fewer for each extra spoke"
  var places = List<Text>()
  for grip in 2..insect.grip {
    sectors =
      Sector.all.filter(it => threads_to_hold(insect, it, nights.memory, nights.rules) == grip)
    if not sectors.is_empty() { places.push("{grip} at the {words.list_sectors(sectors)}") }
  }

  if places.is_empty() {
    "{rule}. She has none tonight."
  } else {
    "{rule}: tonight, {places.join("; ")}."
  }
}

pub view Jar() {
  <h2>"Night {nights.number}: feed her"</h2>
  <p class="lead">
    if feeding.can_release {
      "Click the web to send an insect there. {nature_of(feeding.chosen)} "
      <strong>"{feeding.left_in_jar} left tonight."</strong>
    } else {
      <strong>"The jar is empty."</strong>
    }
  </p>
  <div class="jar" role="group" aria-label="Insect">
    for insect in Insect.all {
      <button
        class="plain"
        aria-pressed={insect == feeding.chosen}
        disabled={not feeding.can_release}
        on.click={feeding.choose(insect)}
      >
        <canvas
          width="104"
          height="96"
          aria-hidden="true"
          on.mount={await keep_painted(element, brush => paint_icon(brush, insect))}
        ></canvas>
        {insect.label}
      </button>
    }
  </div>
  if feeding.can_release and feeding.chosen.is_heavy and nights.rules == :mending {
    <small class="muted strain">{tell_strain(feeding.chosen)}</small>
  }
  <div class="row">
    if not nights.last_strikes.is_empty() {
      <button disabled={not feeding.can_repeat} on.click={feeding.repeat_last_night()}>
        "Same as last night"
      </button>
    }
    <button
      class="end"
      class.primary={not nights.strikes.is_empty()}
      disabled={feeding.on_their_way > 0}
      on.click={nights.end_night()}
    >
      "Wait for dawn"
    </button>
  </div>
  <TonightsStrikes/>
}

fn paint_icon(brush: Brush, insect: Insect) {
  size = 290.0 / F64(insect.span).sqrt()
  brush.place(pane / 2.0, (-90.0).to_radians(), size, () => paint_insect(brush, insect, 0.0))
}

view TonightsStrikes() {
  hunt = nights.hunt else return

  <ul class="notes strikes" aria-live="polite">
    for i, strike in nights.strikes key i {
      is_under_way = feeding.mend is not none and i == nights.strikes.size - 1
      <li class={strike.outcome.name}>
        {words.tell_strike(strike, hunt.hub, hunt.holes.get(i), is_under_way)}
      </li>
    }
  </ul>
}

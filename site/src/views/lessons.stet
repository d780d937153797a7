// Shows how her memory has changed her design, as a diagram and in words.
import ../rules/design { Design, design_of, plain, silk_reserve }
import ../rules/entries { latest_rules }
import ../rules/insects { Outcome }
import ../rules/memory { nights_remembered }
import ../rules/sector { Sector, sector_angle }
import ../rules/vector { Vector }
import ../state/nights
import ../state/spinning
import ./words { centimeters, millimeters, round_length }

// Once the web is finished, this looks ahead, so that each insect's effect shows as it strikes.
live looks_ahead = nights.phase != :dusk and not spinning.is_under_way

live remembered = if @looks_ahead { nights.next_memory } else { nights.memory }
live designs = Sector.all.map(sector => design_of(@remembered, sector))
live reserve = silk_reserve(@remembered, latest_rules)

pub view Lessons() {
  <section class="panel lessons">
    <h2>
      if @looks_ahead { "Tomorrow’s design" } else { "Tonight’s design" }
    </h2>
    <Diagram/>
    <dl>
      <Changes outcome={:caught} title="Catches enlarge a sector"/>
      <Changes outcome={:escaped} title="Escapes tighten the mesh"/>
      <Changes outcome={:tore} title="Tears add spokes"/>
    </dl>
    <p>
      "For each extra spoke, it takes one thread fewer to hold a moth or a beetle there, down to two."
    </p>
    if @reserve > 0 {
      keeps = if @looks_ahead { "She’ll keep" } else { "She keeps" }
      <p class="reserve">"{keeps} back {round_length(@reserve)} of her silk for mends."</p>
    }
    <small class="muted">"Each memory fades away over {nights_remembered} nights."</small>
  </section>
}

view Changes(outcome: Outcome, title: Str) {
  live changes = Sector.all.filter_map(sector => {
    "{sector.label} {try change_in(@designs[Int(sector)], outcome)}"
  })

  <div class={outcome.name}>
    <dt>{title}</dt>
    <dd>
      if @changes.is_empty() { "none remembered" }
      for i, change in @changes key i {
        if i > 0 { ", " }
        <span>{change}</span>
      }
    </dd>
  </div>
}

// What this kind of outcome has done to a sector's design, if anything.
fn change_in(design: Design, outcome: Outcome) -> Text? {
  match outcome {
    :caught if design.reach > plain.reach => "+{centimeters(design.reach - plain.reach)}"
    :escaped if design.gap < plain.gap => "to {millimeters(design.gap)}"
    :tore if design.spokes > plain.spokes => "+{design.spokes - plain.spokes}"
    else => none
  }
}

view Diagram() {
  live radius = max(2100, @designs.map(design => design.reach + 50).max() else 0)

  <svg viewBox="{-@radius} {-@radius} {2 * @radius} {2 * @radius}" aria-hidden="true">
    for sector in Sector.all { <Wedge sector={sector} design={@designs[Int(sector)]}/> }
  </svg>
}

// Only every third turn of the spiral is drawn, since the diagram is small.
view Wedge(sector: Sector, design: Design) {
  edge = Vector.toward(sector_angle)
  reach = F64(design.reach)

  <g data-sector={sector.name} transform="rotate({sector.first_angle().to_degrees()})">
    <polygon
      class.caught={design.reach > plain.reach}
      points="0,0 {design.reach},0 {edge.x * reach},{edge.y * reach}"
    />
    for turn in 1..=design.reach / (3 * design.gap) {
      radius = F64(3 * turn * design.gap)
      <line
        class.escaped={design.gap < plain.gap}
        x1={radius}
        x2={edge.x * radius}
        y2={edge.y * radius}
      />
    }
    for spoke in 1..design.spokes {
      end = Vector.toward(sector_angle * F64(spoke) / F64(design.spokes)) * (0.93 * reach)
      <line class.tore={design.spokes > plain.spokes} x2={end.x} y2={end.y}/>
    }
  </g>
}

// Beads of dew, lit from behind by the sun.
import ../rules/vector { Vector, scatter }
import ../rules/web { Strand }
import ./brush { Brush, at }
import ./garden { Light }
import ./silk { hanging_point }

data Bead { center: Vector, radius: F64 }

pub fn paint_dew(brush: Brush, strands: [Strand], light: Light) {
  for i, strand in strands {
    if strand.material is :wood | :hub { continue }
    beads = beads_on(strand, i + 1000 * Int(light))
    paint_beads(brush, beads, light)
    if scatter(i, Int(light)) < 0.035 and beads.max_by(bead => bead.radius) is some(largest) {
      paint_glint(brush, largest, light)
    }
  }
}

// Dew crowds onto the sticky threads, and swells where they hang lowest.
fn beads_on(strand: Strand, seed: Int) -> List<Bead> {
  count = strand.line.length() / (if strand.material == :sticky { 52 } else { 120 })
  List.filled_by(count, i => {
    share = (F64(i) + 0.25 + 0.5 * scatter(seed, i)) / F64(count)
    radius = 8.0 + 56.0 * share * (1.0 - share) * scatter(i, seed).powi(3)
    Bead { center: hanging_point(strand, share) + at(0.0, 0.3 * radius), radius }
  })
}

// A bead is a lens, so it shows the dark garden at its top and the bright sky at its bottom.
fn paint_beads(brush: Brush, beads: [Bead], light: Light) {
  for bead in beads { brush.circle(bead.center, 1.9 * bead.radius) }
  brush.fill(light.glow, opacity: 0.1)
  for bead in beads { brush.circle(bead.center, bead.radius) }
  brush.fill("#fffaf0", opacity: 0.92)
  for bead in beads {
    if bead.radius > 12.0 {
      brush.circle(bead.center - at(0.15, 0.25) * bead.radius, 0.6 * bead.radius)
    }
  }

  brush.fill(light.sky, opacity: 0.65)
}

fn paint_glint(brush: Brush, bead: Bead, light: Light) {
  brush.glow(bead.center, 8.0 * bead.radius, light.glow, 0.75)
  for ray in 0..3 {
    brush.oval(bead.center, 5.0 * bead.radius, 3.5, angle: (20.0 + 60.0 * F64(ray)).to_radians())
  }

  brush.circle(bead.center, bead.radius)
  brush.fill("#ffffff")
}

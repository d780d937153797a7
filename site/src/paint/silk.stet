// The threads of a web.
import ../rules/vector { Vector, along }
import ../rules/web { Material, Strand }
import ./brush { Brush, at }

pub const silk_color = "#e9f1ff"

// A thread's width and opacity.
table weight(material: Material) -> (F64, F64) {
  :frame or :wood => (12.0, 0.85)
  :spoke          => (8.0, 0.6)
  :hub or :sticky => (7.0, 0.66)
}

pub fn paint_threads(brush: Brush, strands: [Strand]) {
  for material in [Material.frame, Material.spoke, Material.hub, Material.sticky] {
    for strand in strands {
      if strand.material != material { continue }
      pull = along(strand.line, 0.5) + at(0.0, 2.0 * sag(strand))
      brush.curve(Vector.of(strand.line.from), pull, Vector.of(strand.line.to))
    }

    (width, opacity) = weight(material)
    brush.stroke(silk_color, width, opacity: opacity)
  }
}

// How far a thread's middle hangs below the straight line. Only the spiral is slack.
fn sag(strand: Strand) -> F64 {
  if strand.material != :sticky { return 0.0 }
  0.035 * F64((strand.line.to.x - strand.line.from.x).abs())
}

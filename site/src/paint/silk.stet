// The threads of a web.
import ../rules/vector { Vector, along, scatter }
import ../rules/web { Material, Strand }
import ./brush { Brush, at }

pub const silk_color = "#e9f1ff"
const scar_color = "#ff7a66"

// A thread's width and opacity.
table weight(material: Material) -> (F64, F64) {
  :frame or :wood => (12.0, 0.85)
  :spoke          => (8.0, 0.6)
  :hub or :sticky => (7.0, 0.66)
}

pub const scar_width = 12.0

expect scar_width <= 2.0 * weight(:sticky).0

// In a small picture, a fine scar would be lost under its dew. So it's painted again on top.
pub const bold_scar_width = 24.0

// The `quiver` of a web that hangs still.
pub fn no_breeze(_: Vector) -> Vector { Vector {} }

// This leaves out the scars. `quiver` says how far the slack threads near a place are shaken aside.
pub fn paint_threads(brush: Brush, strands: [Strand], quiver: fn(Vector) -> Vector) {
  for material in [Material.frame, Material.spoke, Material.hub, Material.sticky] {
    for strand in strands {
      if strand.material == material and not strand.is_scar() { add_thread(brush, strand, quiver) }
    }

    (width, opacity) = weight(material)
    brush.stroke(silk_color, width, opacity: opacity)
  }
}

pub fn paint_scars(brush: Brush, strands: [Strand], width: F64, quiver: fn(Vector) -> Vector) {
  for strand in strands {
    if strand.is_scar() { add_thread(brush, strand, quiver) }
  }

  brush.stroke(scar_color, width)
}

fn add_thread(brush: Brush, strand: Strand, quiver: fn(Vector) -> Vector) {
  if not strand.is_whole() { return }
  var pull = along(strand.line, 0.5) + at(0.0, 2.0 * sag(strand))
  if strand.material == :sticky { pull += quiver(pull) }
  brush.curve(Vector.of(strand.line.from), pull, Vector.of(strand.line.to))
}

// Each torn thread leaves a wisp hanging from both its knots, until she lays it again.
pub fn paint_tatters(brush: Brush, strands: [Strand]) {
  for i, strand in strands {
    if strand.is_whole() or strand.is_scar() { continue }
    if strands.any(it => it.replaces == i and it.is_whole()) { continue }
    for end, share in [0.15, 0.85] {
      bend = along(strand.line, share)
      brush.curve(along(strand.line, F64(end)), bend, bend + at(0.0, 40.0 + 90.0 * scatter(i, end)))
    }
  }

  brush.stroke(silk_color, 6.0, opacity: 0.5)
}

pub fn hanging_point(strand: Strand, share: F64) -> Vector {
  along(strand.line, share) + at(0.0, 4.0 * share * (1.0 - share) * sag(strand))
}

// How far a thread's middle hangs below the straight line. Only the spiral is slack.
fn sag(strand: Strand) -> F64 {
  if strand.material != :sticky { return 0.0 }
  0.035 * F64((strand.line.to.x - strand.line.from.x).abs())
}

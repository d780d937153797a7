// What's behind the web: the sky, a garden that's out of focus, and the window frame.
import browser
import ../rules/vector { Vector, scatter }
import ./brush { Brush, at, border, pane, picture, sill }

pub table Light | zenith: Str | sky: Str  | horizon: Str | glow: Str | leaves: Str | wood: Str {
  dusk          | "#171a3d"   | "#45346a" | "#d3785f"    | "#ffb070" | "#151227"   | "#4a3a44"
  moon          | "#050a1a"   | "#0d1c38" | "#23466a"    | "#a9c8ff" | "#040a14"   | "#262c3d"
  gold          | "#0f2f3a"   | "#2b5a58" | "#d79a4e"    | "#ffd98a" | "#0b2220"   | "#5e4c3a"
  rose          | "#222448"   | "#5a4468" | "#e08d7c"    | "#ffc9a8" | "#1c1a2e"   | "#5f4742"
  mist          | "#16293c"   | "#3c5a6c" | "#a9bdb4"    | "#f4f1d0" | "#12262c"   | "#4d4e4c"
  amber         | "#2a1f33"   | "#653f40" | "#e58f3e"    | "#ffce78" | "#22151a"   | "#654633"
  green         | "#0d2a2a"   | "#2d5640" | "#b5b95c"    | "#f6f0a0" | "#0b2014"   | "#554f38"
}

// Mornings take turns, so that neighbors in the collection look different.
pub fn dawn_light(night_number: Int) -> Light {
  dawns = [Light.gold, Light.rose, Light.mist, Light.amber, Light.green]
  dawns[(night_number - 1).floor_mod(dawns.size)]
}

pub fn paint_garden(brush: Brush, light: Light) {
  paint_sky(brush, light)
  if light is :dusk | :moon {
    paint_stars(brush, if light == :moon { 0.8 } else { 0.4 })
  }

  if light == :moon { paint_moon(brush) } else { paint_sun(brush, light) }
  paint_hedge(brush, light, 4500.0, 0.25)
  paint_hedge(brush, light, 5150.0, 0.7)
  if light is not (:dusk | :moon) { paint_sparkles(brush, light) }
  paint_weeds(brush, light)
  paint_frame(brush, light)
}

fn paint_sky(brush: Brush, light: Light) {
  sky = brush.pen.create_linear_gradient(0, 0, 0, pane.y)
  sky.add_color_stop(0, light.zenith)
  sky.add_color_stop(0.55, light.sky)
  sky.add_color_stop(1, light.horizon)
  brush.pen.fill_style = sky
  brush.pen.fill_rect(-border, -border, picture.x, picture.y)
}

fn paint_stars(brush: Brush, brightness: F64) {
  for star in 0..130 {
    depth = scatter(star, 1)
    brush.circle(at(pane.x * scatter(star, 0), 3600.0 * depth), 4.0 + 6.0 * scatter(star, 2))
    brush.fill("#ffffff", opacity: brightness * (1.0 - depth) * scatter(star, 3))
  }
}

fn paint_moon(brush: Brush) {
  moon = at(640.0, 760.0)
  brush.glow(moon, 2600.0, Light.moon.glow, 0.22)
  brush.glow(moon, 250.0, "#f2f1e2", 0.95, core: 0.85)
  for sea in 0..7 {
    spot = moon + Vector.toward(F64(sea) * 2.4) * (150.0 * scatter(sea, 4))
    brush.glow(spot, 85.0, "#8793a8", 0.3)
  }
}

fn paint_sun(brush: Brush, light: Light) {
  sun = if light == :dusk { at(1500.0, 5200.0) } else { at(4900.0, 4500.0) }
  brush.glow(sun, 3600.0, light.glow, 0.4)
  brush.glow(sun, 1000.0, "#fff4d6", 0.9)
}

// A row of soft blobs, which is lowest in the middle, where its top is at about `level`.
fn paint_hedge(brush: Brush, light: Light, level: F64, opacity: F64) {
  seed = level.to_int_clamped()
  for bush in 0..110 {
    across = scatter(bush, seed)
    top = level - 4200.0 * (across - 0.58).powi(2)
    center = at(pane.x * across, top + (pane.y + 200.0 - top) * scatter(bush, seed + 1))
    brush.glow(center, 260.0 + 330.0 * scatter(bush, seed + 2), light.leaves, opacity, core: 0.5)
  }
}

// The sun on wet leaves, far out of focus.
fn paint_sparkles(brush: Brush, light: Light) {
  seed = 10 * Int(light)
  for spark in 0..46 {
    center =
      at(pane.x * scatter(spark, seed), pane.y * (1.0 - 0.7 * scatter(spark, seed + 1).powi(2)))
    radius = 60.0 + 170.0 * scatter(spark, seed + 2)
    brush.glow(center, radius, light.glow, 0.03 + 0.12 * scatter(spark, seed + 3), core: 0.8)
  }
}

fn paint_weeds(brush: Brush, light: Light) {
  for weed in 0..90 {
    root = at(pane.x * scatter(weed, 5), pane.y)
    is_flower = weed % 11 == 0
    height = (if is_flower { 600.0 } else { 150.0 }) + 420.0 * scatter(weed, 6)
    tip = root + at(420.0 * (scatter(weed, 7) - 0.5), -height)
    brush.curve(root, root - at(0.0, 0.7 * height), tip)
    if is_flower { trace_umbel(brush, tip) }
  }

  brush.stroke(light.leaves, 15.0, opacity: 0.85)
}

fn trace_umbel(brush: Brush, base: Vector) {
  for ray in 0..7 {
    floret = base + Vector.toward(-2.6 + 0.34 * F64(ray)) * 170.0
    brush.line(base, floret)
    brush.circle(floret, 11.0)
  }
}

fn paint_frame(brush: Brush, light: Light) {
  paint_molding(brush, 0.0, border + sill, light.wood, 1.0)
  for grain in 0..16 {
    from = border * scatter(grain, 8)
    paint_molding(brush, from, from + 4.0 + 12.0 * scatter(grain, 9), "#000000", 0.08)
  }

  paint_molding(brush, 0.0, 70.0, "#000000", 0.35)
  paint_molding(brush, 0.0, 12.0, light.glow, 0.45)
  paint_molding(brush, 70.0, 84.0, light.glow, 0.16)
  for x in [0.0, 1.0] {
    for y in [0.0, 1.0] {
      corner = at(pane.x * x, pane.y * y)
      brush.line(corner, corner + at(x - 0.5, y - 0.5) * (2.0 * border))
    }
  }

  brush.stroke("#000000", 8.0, opacity: 0.35)
  paint_sill(brush, light)
}

// A band all round the pane, between two distances from it.
fn paint_molding(brush: Brush, from: F64, to: F64, color: Str, opacity: F64) {
  middle = (from + to) / 2.0
  brush.pen.rect(-middle, -middle, pane.x + 2.0 * middle, pane.y + 2.0 * middle)
  brush.pen.line_join = :miter
  brush.stroke(color, to - from, opacity: opacity)
  brush.pen.line_join = :round
}

fn paint_sill(brush: Brush, light: Light) {
  top = pane.y + border - sill
  brush.pen.rect(-border, top, picture.x, 2.0 * sill)
  brush.fill(light.wood)
  brush.pen.rect(-border, top, picture.x, 70)
  brush.fill(light.glow, opacity: 0.2)
  brush.pen.rect(-border, top + 70.0, picture.x, 2.0 * sill)
  brush.fill("#000000", opacity: 0.25)
}

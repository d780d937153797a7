// A night's web, as it was at dawn.
import ../motion/pose { Pose }
import ../rules/diary { Keepsake }
import ../rules/kept_web { replay }
import ../rules/vector { Vector }
import ../rules/weaver { spin }
import ./brush { Brush }
import ./dew { paint_dew }
import ./garden { dawn_light, paint_garden }
import ./prey { paint_bundle }
import ./silk { bold_scar_width, no_breeze, paint_scars, paint_tatters, paint_threads, scar_width }
import ./spider { paint_spider }
import ./wood { paint_twig }

pub fn paint_portrait(brush: Brush, keepsake: Keepsake, is_small: Bool = false) {
  // It spins just one web, from that night's own twigs, memory and rules.
  claim if keepsake.entry is :whole(_) { spin.calls.size == 1 }
  claim before spin(twigs, memory, rules) {
    keepsake.entry is :whole(night)
      and twigs == night.twigs
      and memory == keepsake.memory
      and rules == night.rules
  }

  night = keepsake.entry.night() else return
  light = dawn_light(keepsake.number)
  paint_garden(brush, light)
  for tip in night.twigs.tips { paint_twig(brush, tip) }

  hunt = replay(keepsake) else return
  paint_threads(brush, hunt.web.strands, no_breeze)
  paint_tatters(brush, hunt.web.strands)
  paint_scars(brush, hunt.web.strands, scar_width, no_breeze)
  paint_dew(brush, hunt.web.whole(), light)
  if is_small {
    paint_scars(brush, hunt.web.strands, bold_scar_width, no_breeze)
  }

  for prey in hunt.hanging() { paint_bundle(brush, prey.insect, Vector.of(prey.point)) }
  paint_spider(brush, Pose { place: Vector.of(hunt.hub) })
}

// A kept night's web isn't saved, so it's spun and mended again whenever it's wanted.
import ./diary { Keepsake }
import ./hunt { Hunt }
import ./weaver { spin }

// The web as it was at dawn. It's none if the night is damaged, or had no room for one.
pub fn replay(keepsake: Keepsake) -> Hunt? {
  night = try keepsake.entry.night()
  Hunt(try spin(night.twigs, keepsake.memory, night.rules), night.strikes)
}

// It's none if nothing tore a hole. Only a night of mending has to be spun again to find out.
pub fn silk_on_mends(keepsake: Keepsake) -> Int? {
  night = try keepsake.entry.night()
  if night.strikes.all(strike => strike.outcome != :tore) { return none }
  if night.rules == :original { return 0 }
  replay(keepsake)?.web.mending_silk()
}

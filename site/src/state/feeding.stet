// Releasing insects. One is only written in the diary as it strikes, so if its flight is
// interrupted, it's back in the jar.
import ../motion/flight { Flight }
import ../motion/hunter { Hunter }
import ../motion/playback { Playback }
import ../motion/pose { Pose }
import ../rules/entries { insects_a_night }
import ../rules/geometry { Point }
import ../rules/insects { Insect, Strike }
import ../rules/vector { Vector }
import ./nights
import ./spinning

// This runs in the frame loop, which a panic would stop for good.
must only panic explicitly

pub var chosen = Insect.fly
pub var flights: List<Flight> = []
pub var hunter: Hunter? = none

// The mend that she's shown making. It's settled before she starts, so ending this changes nothing.
pub var mend: Playback? = none

pub live is_open = nights.phase == :night and not spinning.is_under_way
pub live on_their_way = @flights.count(flight => flight.outcome is none)
pub live left_in_jar = insects_a_night - nights.strikes.size - @on_their_way
pub live can_release = @is_open and @left_in_jar > 0
pub live can_repeat = @is_open and @left_in_jar == insects_a_night

pub fn choose(insect: Insect) { @chosen = insect }

pub fn release(target: Point) {
  if @can_release { @flights.push(Flight { insect: @chosen, target }) }
}

// Sends last night's insects to the same places, one after another.
pub fn repeat_last_night() {
  if not @can_repeat { return }
  for i, strike in nights.last_strikes {
    @flights.push(Flight { insect: strike.insect, target: strike.point, seconds: -0.3 * F64(i) })
  }
}

pub fn stop() {
  @flights = []
  @hunter = none
  @mend = none
}

pub fn advance(seconds: F64) {
  if not @is_open { return }
  orb = nights.orb else return
  if @hunter is none {
    @hunter = Hunter { pose: Pose { place: Vector.of(orb.web.position()) } }
  }

  move_spider(orb.plan.hub, seconds)
  for edit flight in @flights { flight.seconds += seconds }
  while @mend is none and land_next() is some(strike) {
    nights.record(strike)
    react_to(strike)
  }

  @flights.retain(flight => flight.gone() < 1.0)
}

fn move_spider(hub: Point, seconds: F64) {
  if edit @hunter is some(spider) {
    if edit @mend is some(playing) {
      playing.advance(seconds)
      spider.pose = playing.pose
      if playing.is_over() { @mend = none }
    } else {
      spider.advance(hub, seconds)
    }
  }
}

// Strikes are taken one at a time, since saving one may bring another tab's news and call `stop`.
// The insect that arrived first strikes first.
fn land_next() -> Strike? {
  longest = try @flights.filter(it => it.is_ready_to_strike()).map(it => it.seconds).max()
  index = try @flights.find_where(it => it.is_ready_to_strike() and it.seconds == longest)
  strike = try nights.hunt?.meet(@flights[index].insect, @flights[index].target)
  @flights[index].strike(strike.outcome)
  strike
}

// There's no hunter if the strike was dropped for another tab's news.
fn react_to(strike: Strike) {
  hunt = nights.hunt else return
  catches = nights.catches
  hole = hunt.holes.get(nights.strikes.size - 1)
  if edit @hunter is some(spider) {
    if strike.outcome == :caught and catches.last() is some(prey) { spider.unwrapped.push(prey) }
    spider.keep_to(catches)
    if hole is some(torn) and torn.mended > 0 and not spinning.prefers_stillness() {
      @mend = Playback.of_mend(hunt.web, torn.set_out, spider.pose)
    }
  }
}

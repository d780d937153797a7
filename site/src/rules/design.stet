// The web that she'd like to build. It's worked out from her memory, and from nothing else.
import ./entries { Rules }
import ./insects { Insect, Outcome }
import ./memory { Lesson, Memory }
import ./sector { Sector }

// How far the spiral reaches from the hub, the gap between its turns, and how many spokes carry it.
pub data Design { reach: Int, gap: Int, spokes: Int }

// This is the design of each sector while she remembers nothing.
pub const plain = Design { reach: 1650, gap: 90, spokes: 3 }

const least_silk = 180_000
const reserve_for_a_tear = 4000
const largest_reserve = 20_000

pub fn design_of(memory: Memory, sector: Sector) -> Design {
  claim if memory.lessons.is_empty() { result == plain }

  // Escapes tighten the mesh and damage adds spokes, just where they happened.
  claim if memory.felt(:escaped, sector) > 0 {
    result.gap < plain.gap
  } else {
    result.gap == plain.gap
  }

  claim if memory.felt(:tore, sector) > 0 {
    result.spokes > plain.spokes
  } else {
    result.spokes == plain.spokes
  }

  // A sector that has fed her grows, and one that hasn't doesn't.
  claim (result.reach > plain.reach) == (memory.felt(:caught, sector) > 0)

  // One that hasn't draws in, just when she remembers a meal from elsewhere.
  claim (result.reach < plain.reach) == (memory.felt(:caught, sector) == 0 and memory.meals() > 0)

  // However she's fed, she never gives up a sector, or weaves it into a solid sheet.
  claim result.reach >= 1000 and result.gap >= 35 and result.spokes <= 6

  catches = memory.felt(:caught, sector)

  // While meals come from elsewhere, a barren sector draws in, so the web shifts toward the food.
  growth = if catches > 0 { ease(catches, 1400, 45) } else { -ease(memory.meals(), 600, 90) }

  Design {
    reach: plain.reach + growth,
    gap: plain.gap - ease(memory.felt(:escaped, sector), 54, 12),
    spokes: plain.spokes + min(memory.felt(:tore, sector).ceil_div(5), 3),
  }
}

// How many sticky threads it takes to hold an insect. Extra spokes take the strain of a heavy one.
pub fn threads_to_hold(insect: Insect, sector: Sector, memory: Memory, rules: Rules) -> Int {
  spec extra = if rules == :original { 0 } else { design_of(memory, sector).spokes - 3 }
  claim result == match insect {
    :gnat | :fly => 2
    :moth => max(4 - extra, 2)
    :beetle => 7 - extra
  }

  // Her lesson does some good, and never makes an insect harder to hold.
  claim 2 <= result <= insect.grip
  claim (result < insect.grip)
    == (rules == :mending and insect.is_heavy and memory.felt(:tore, sector) > 0)

  if rules == :original or not insect.is_heavy { return insect.grip }
  max(insect.grip - (design_of(memory, sector).spokes - plain.spokes), 2)
}

// Her silk for one night. She makes more of it when she has eaten well.
pub fn silk_supply(memory: Memory) -> Size {
  claim least_silk <= result <= 340_000
  claim if memory.meals() > 0 { result > 180_000 } else { result == 180_000 }

  least_silk + ease(memory.meals(), 160_000, 200)
}

// How much of that she keeps out of her first spinning, for mends.
pub fn silk_reserve(memory: Memory, rules: Rules) -> Size {
  spec tears = memory.lessons.filter(it => it.trace.outcome == :tore).size
  claim result == if rules == :original { 0 } else if tears >= 5 { 20_000 } else { 4000 * tears }

  if rules == :original { return 0 }
  min(memory.lessons.count(it => it.trace.outcome == :tore) * reserve_for_a_tear, largest_reserve)
}

// Rises from 0 toward `most` as a feeling grows, and is halfway there at `halfway`.
fn ease(feeling: Int, most: Int, halfway: Int) -> Int {
  require feeling >= 0 and most >= 0 and halfway > 0
  claim 0 <= result <= most

  most * feeling / (feeling + halfway)
}

// One more lesson never pushes its sector the wrong way.
pub proof fn lessons_add_up(before: Memory, after: Memory, lesson: Lesson) {
  require after.lessons == before.lessons + [lesson]

  spec was = design_of(before, lesson.trace.sector)
  spec now = design_of(after, lesson.trace.sector)
  claim now.reach >= was.reach and now.gap <= was.gap and now.spokes >= was.spokes

  prove every outcome: Outcome {
    after.felt(outcome, lesson.trace.sector) >= before.felt(outcome, lesson.trace.sector)
  }

  stronger_feelings_go_further(before, after, lesson.trace.sector)
}

proof fn stronger_feelings_go_further(before: Memory, after: Memory, sector: Sector) {
  spec was = design_of(before, sector)
  spec now = design_of(after, sector)
  claim if after.felt(:caught, sector) >= before.felt(:caught, sector) > 0 {
    now.reach >= was.reach
  }

  claim if after.felt(:escaped, sector) >= before.felt(:escaped, sector) { now.gap <= was.gap }
  claim if after.felt(:tore, sector) >= before.felt(:tore, sector) { now.spokes >= was.spokes }
}

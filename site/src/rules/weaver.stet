// Carries out a plan. For each thread she walks to one end, fastens it, carries it round to the
// other over what's already there, and ties it.
import ./design
import ./entries { Rules }
import ./geometry { Line, Point }
import ./memory { Memory }
import ./plan { Plan, plan_web }
import ./trails { Trails }
import ./twigs { Twigs }
import ./web { Refusal, Strand, Web }

// One night's web, as she first spun it, with all that it was woven from.
pub data Orb { plan: Plan, web: Web, memory: Memory, rules: Rules }

// It's none if the twigs leave too little room.
pub fn spin(twigs: Twigs, memory: Memory, rules: Rules) -> Orb? {
  claim (result is none) == (twigs.hub() is none)
  claim if result is some(orb) { orb.memory == memory and orb.rules == rules }
  claim if result is some(orb) { orb.web.supply == design.silk_supply(memory) }
  claim if result is some(orb) {
    orb.web.used + design.silk_reserve(memory, rules) <= orb.web.supply
  }

  claim if result is some(orb) { orb.web.wood() == twigs.wood() }

  wanted = try plan_web(twigs, memory, rules)
  Orb { web: weave(twigs.wood(), wanted), plan: wanted, memory, rules }
}

// If a thread can't be laid she stops there, and what she has built so far is still a sound web.
fn weave(wood: [Line], plan: Plan) -> Web {
  require not wood.is_empty()
  claim result.used <= plan.supply and result.supply == plan.supply + plan.reserve
  claim result.wood() == wood

  var web = Web(wood, plan.supply), trails = Trails()
  for thread in plan.threads {
    lay(edit web, edit trails, thread) catch _ { break }
  }

  web.release_silk(plan.reserve)
  web
}

// Only the stops at which she fixed its ends are left open by a plan.
pub spec fn is_as_planned(laid: Strand, planned: Strand) -> Bool {
  laid.line == planned.line
    and laid.material == planned.material
    and laid.replaces == planned.replaces
    and laid.is_whole()
}

pub fn lay(edit web: Web, edit trails: Trails, thread: Strand) {
  claim web.supply == old web.supply and web.wood() == old web.wood()
  claim if fails {
    web.strands == old web.strands
  } else {
    web.strands.size == old web.strands.size + 1
      and web.strands[..old web.strands.size] == old web.strands
      and is_as_planned(web.strands[old web.strands.size], thread)
  }

  go(edit web, edit trails, thread.line.from)
  web.fasten()
  go(edit web, edit trails, thread.line.to)
  web.tie(thread.material, replaces: thread.replaces)
}

pub fn go(edit web: Web, edit trails: Trails, to: Point) {
  claim web.supply == old web.supply and web.strands == old web.strands
  claim if succeeds { web.position() == to }

  trails.learn(web.strands)
  way = trails.way(web.position(), to, web.strands) else fail Refusal.no_foothold
  for leg in way { web.walk(leg.along, leg.to) }
  if web.position() != to { fail Refusal.no_foothold }
}

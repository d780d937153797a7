import random
import ../testing/webs { any_point, memory_of, taught }
import ./entries { Night }
import ./hunt
import ./insects { Insect }
import ./sector { Sector }
import ./twigs { first_twigs }

// As much of her first web as she can lay with this much silk. It's here, and not in testing/,
// since `weave` is private.
pub fn first_web_with(silk: Size) -> Web {
  wanted = plan_web(first_twigs, Memory {}, :mending) else panic("there's room")
  weave(first_twigs.wood(), Plan { ..wanted, supply: silk })
}

// The claims on Web would be true of a spider who built nothing, so this checks that she finishes.
fn expect_whole_web(twigs: Twigs, memory: Memory, rules: Rules = :mending) {
  wanted = plan_web(twigs, memory, rules) else return
  built = weave(twigs.wood(), wanted)
  laid = built.strands.filter(it => it.material != :wood)
  expect laid.size == wanted.threads.size
  expect laid.map(it => (it.line, it.material)) == wanted.threads.map(it => (it.line, it.material))
  expect laid.count(it => it.material == :sticky) > 50
}

test "she lays the whole of her first web" {
  expect plan_web(first_twigs, Memory {}, :mending) is not none
  expect_whole_web(first_twigs, Memory {})
}

test "she lays every thread that she plans, for any twigs and memory" (
  kept: u8,
  added: List<Point>,
  memory: Memory,
  rules: Rules,
) {
  set_time_limit(120s)
  var twigs = Twigs { tips: first_twigs.tips[..kept % 6] }
  for point in added { twigs.add(point) }
  expect_whole_web(twigs, memory, rules: rules)
}

test "she carries her first thread down one twig, along the window frame and up the next" {
  wanted = plan_web(first_twigs, Memory {}, :mending) else panic("there's room")
  wood = first_twigs.wood()
  built = weave(wood, wanted)
  bridge = built.strands[wood.size]
  expect built.route[bridge.begun..=bridge.tied]
    == [wood[4].to, wood[4].from, wood[5].from, wood[5].to]
}

test "her spokes reach a frame that has an almost straight corner" {
  corners = [(302, 562), (730, 636), (4557, 1300), (5285, 2321), (4332, 4307), (2115, 4223)]
  expect_whole_web(Twigs { tips: corners.map(((x, y)) => Point { x, y }) }, Memory {})
}

// A save is only checked for room, so one that was edited may have its tips anywhere.
test "she finishes between tips that no click could have put there" {
  corners =
    each([(0, 0), (6000, 0), (6000, 5400), (0, 5400)], [(0, 0), (0, 0), (6000, 0), (3000, 2800)])

  twigs = Twigs { tips: corners.map(((x, y)) => Point { x, y }) }
  expect twigs.hub() is not none
  expect_whole_web(twigs, Memory {})
}

// Generated values are mostly small, so this spreads twigs and insects over the whole window.
test "she finishes every web of a long, changeable summer" {
  set_time_limit(120s)
  var rng = random.new(7), nights = List<Night>()
  while nights.size < 200 {
    var night = Night { twigs: Twigs { tips: [] } }
    for _ in 0..3 + rng.below(7) { night.twigs.add(any_point(edit rng)) }
    wanted = plan_web(night.twigs, memory_of(nights), :mending) else continue
    for rules in Rules.all {
      expect_whole_web(night.twigs, memory_of(nights), rules: rules)
    }

    while night.strikes.size < 5 {
      insect = Insect.all[rng.below(4)]
      strike = hunt.strike(insect, any_point(edit rng), wanted.hub, wanted.threads, insect.grip)
      if strike.outcome != :missed { night.strikes.push(strike) }
    }

    nights.push(night)
  }
}

// The frame and 48 spokes take more than the 16 m that's left for her first spinning.
test "she keeps her reserve even if that leaves no silk for a spiral" {
  corners = [(200, 200), (5800, 200), (5800, 5200), (200, 5200)]
  twigs = Twigs { tips: corners.map(((x, y)) => Point { x, y }) }
  memory = Memory { lessons: Sector.all.flat_map(it => taught(2, :beetle, :tore, it).lessons) }
  orb = spin(twigs, memory, :mending) else panic("there's room")
  expect orb.plan.scale == 0 and orb.web.strands.all(it => it.material != :sticky)
  expect 155_000 < orb.web.used <= 160_000 and orb.web.supply == 180_000
}

// Lays again the threads that a tear took. She does it through Web, just as when she builds.
import ./geometry { Point }
import ./trails { Trails }
import ./weaver { go, is_as_planned, lay }
import ./web { Strand, Web }

// How many threads a tear took, and how many of those she laid again. `set_out` is the stop on her
// route at which she left the hub to do it.
pub data Hole { taken: Size, mended: Size = 0, set_out: Size = 0 }

// New threads in place of those that a tear here would take, in the order that she first spun them.
pub fn patch_for(web: Web, tear: Point) -> List<Strand> {
  claim result.size == web.strands.count(it => it.is_taken_by(tear))
  claim every thread in result {
    thread.material == :sticky
      and thread.is_scar()
      and any it in web.strands { it.is_taken_by(tear) and it.line == thread.line }
  }

  var patch = List<Strand>()
  for i, strand in web.strands {
    if strand.is_taken_by(tear) {
      patch.push(Strand { line: strand.line, material: :sticky, replaces: strand.replaces else i })
    }
  }

  patch.sorted_by(thread => thread.replaces else 0)
}

// She stops at the first thread that she can't afford, and doesn't go to fetch that one.
pub fn mend_hole(edit web: Web, hub: Point, patch: [Strand]) -> Hole {
  spec before = old web.strands
  claim web.supply == old web.supply and web.wood() == old web.wood()
  claim result.mended <= result.taken and result.taken == patch.size

  // She adds the first threads of the patch, in order, and changes nothing else.
  claim web.strands.size == before.size + result.mended and web.strands[..before.size] == before
  claim every i in 0..result.mended { is_as_planned(web.strands[before.size + i], patch[i]) }

  var hole = Hole { taken: patch.size }, trails = Trails()
  go(edit web, edit trails, hub) catch _ { return hole }
  hole.set_out = web.route.size - 1
  for thread in patch {
    if web.used + thread.silk() > web.supply { break }
    lay(edit web, edit trails, thread) catch _ { break }
    hole.mended += 1
  }

  go(edit web, edit trails, hub) catch _ {}
  hole
}

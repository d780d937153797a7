import ../rules/memory { Memory }
import ../rules/twigs { first_twigs }
import ../rules/weaver { first_web_with, spin }
import ../testing/webs { beetles, hunt_of, play }

test "she's only ever shown on a strand that's shown, and builds in a spider's order" {
  orb = spin(first_twigs, Memory {}, :mending) else panic("there's room")
  var playback = Playback(orb.web), order = List<Material>()
  while playback.next_thread() is some(thread) {
    if order.last() != thread.material { order.push(thread.material) }
    playback.advance(0.05)
    expect playback.laid().any(strand => strand.line.passes_within(3, playback.pose.place.point()))
  }

  expect playback.is_over()
  expect order == [Material.frame, :spoke, :hub, :sticky]
}

// Her first web takes 167 decimeters.
type Decimeters = Int where 0 <= it <= 170

// The shortest frame is at the slow pace on a quick screen, and the longest at the fast pace.
test "however little silk she has, and at any pace, she's shown to the end of her route" (
  silk: Decimeters,
) {
  set_time_limit(120s)
  web = first_web_with(1000 * silk)
  frame = each(0.002, 0.05, 1.25)
  var playback = Playback(web), seconds = 0.0
  while not playback.is_over() and seconds < 60.0 {
    playback.advance(frame)
    seconds += frame
  }

  expect playback.is_over()
  expect playback.laid() == web.strands and playback.pose.place.point() == web.position()
}

// She starts at the hub, or beside a catch that's just beyond the hole.
test "a mend takes three seconds, on strands that are shown whole, and ends at the hub" {
  count = each(1..=4)
  (x, y) = each((3032.0, 2555.0), (4400.0, 2600.0))
  hunt = hunt_of([play([], beetles(count))])
  hole = hunt.holes.get(count - 1) else panic("each beetle tears a hole")
  var mend = Playback.of_mend(hunt.web, hole.set_out, Pose { place: Vector { x, y } }), frames = 0
  expect mend.laid().size == hunt.web.strands.size - hole.mended
  while not mend.is_over() {
    before = mend.pose.place
    mend.advance(0.01)
    frames += 1
    expect (mend.pose.place - before).length() < 100.0

    // Her first few steps are across the mesh, to the nearest spoke.
    expect (x > 4000.0 and (mend.pose.place - Vector { x, y }).length() < 180.0)
      or mend.laid().any(it => it.is_whole() and it.line.passes_within(3, mend.pose.place.point()))
  }

  expect 300 <= frames <= 301 and mend.pose.place.point() == hunt.hub
  expect mend.laid() == hunt.web.strands
}

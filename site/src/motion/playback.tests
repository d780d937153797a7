import ../rules/memory { Memory }
import ../rules/twigs { first_twigs }
import ../rules/weaver { spin }

test "she's only ever shown on a strand that's shown, and builds in a spider's order" {
  orb = spin(first_twigs, Memory {}, :mending) else panic("there's room")
  var playback = Playback(orb.web), order = List<Material>()
  while playback.next_thread() is some(thread) {
    if order.last() != thread.material { order.push(thread.material) }
    playback.advance(0.05)
    expect playback.laid().any(strand => strand.line.passes_within(3, playback.pose.place.point()))
  }

  expect playback.is_over()
  expect order == [Material.frame, :spoke, :hub, :sticky]
}

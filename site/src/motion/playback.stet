// Plays back the route by which a web was built, or a hole was mended.
import ../rules/geometry { Line, distance }
import ../rules/vector { Vector, along, nearest_on }
import ../rules/web { Material, Strand, Web }
import ./pose { Pose }

const seconds_to_mend = 3.0

// In tenths of a millimeter a second. She hurries over the long walks, since they lay little silk.
table speed(material: Material) -> F64 {
  :wood or :frame => 14000.0
  :spoke          => 22000.0
  :hub            => 6000.0
  :sticky         => 9000.0
}

pub type Playback {
  web: Frozen<Web>,
  pub readonly pose: Pose,

  // The last stop that she has passed, and how far beyond it she is.
  stop: Size = 0,
  beyond: F64 = 0.0,

  // Where she has to go before she's at that stop.
  way_in: List<Vector> = [],

  // A mend is walked at one speed, whatever she's laying.
  steady_speed: F64? = none,
}

pub fn Playback.new(take web: Web) -> Playback {
  Playback { pose: Pose { place: Vector.of(web.route[0]) }, web: Frozen.of(web) }
}

// Plays the rest of her route, from the stop at which she sets out from the hub. If she's away at a
// catch, she first comes in by the nearest spoke, which can't have been torn.
pub fn Playback.of_mend(take web: Web, set_out: Size, pose: Pose) -> Playback {
  hub = Vector.of(web.route.get(set_out) else panic("she set out from a stop on her route"))
  footholds =
    web.strands.filter(it => it.material == :spoke).map(it => nearest_on(it.line, pose.place))
  foothold = footholds.min_by(it => (it - pose.place).length()) else hub
  var length = (foothold - pose.place).length() + (hub - foothold).length()
  for stop in set_out + 1..web.route.size {
    length += F64(distance(web.route[stop - 1], web.route[stop]))
  }

  Playback {
    web: Frozen.of(web),
    pose,
    stop: set_out,
    way_in: [foothold, hub],
    steady_speed: length / seconds_to_mend,
  }
}

pub fn Playback.is_over(self) -> Bool { @stop + 1 >= @web.route.size }

// The wood, and the threads that she has tied so far.
pub fn Playback.laid(self) -> [Strand] {
  @web.strands[..@web.strands.partition_point(strand => strand.tied <= @stop)]
}

pub fn Playback.next_thread(self) -> Strand? { @web.strands.get(@laid().size) }

// What she's working on. If her silk ran out, her route goes on past her last thread, to where she
// found that she couldn't tie another.
pub fn Playback.material(self) -> Material {
  @next_thread()?.material else @web.strands[@web.strands.size - 1].material
}

// Where the thread that she's carrying is fastened, if she's carrying one.
pub fn Playback.dragline(self) -> Vector? {
  thread = try @next_thread()
  if thread.begun <= @stop { Vector.of(thread.line.from) } else { none }
}

pub fn Playback.advance(edit self, seconds: F64) {
  pace = @steady_speed else speed(@material())
  @beyond += pace * seconds
  while @way_in.first() is some(next) {
    left = (next - @pose.place).length()
    if @beyond < left {
      @pose.move_to(@pose.place.mix(next, @beyond / left), seconds)
      @beyond = 0.0
      return
    }

    @pose.move_to(next, seconds)
    @beyond -= left
    @way_in.remove(0)
  }

  while not @is_over() {
    leg = Line { from: @web.route[@stop], to: @web.route[@stop + 1] }
    length = F64(leg.length())
    if @beyond < length { return @pose.move_to(along(leg, @beyond / length), seconds) }
    @beyond -= length
    @stop += 1
  }

  @pose.move_to(Vector.of(@web.position()), seconds)
}

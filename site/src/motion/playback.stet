// Plays back the route by which a web was built.
import ../rules/geometry { Line }
import ../rules/vector { Vector, along }
import ../rules/web { Material, Strand, Web }
import ./pose { Pose }

// In tenths of a millimeter a second. She hurries over the long walks, since they lay little silk.
table speed(material: Material) -> F64 {
  :wood or :frame => 14000.0
  :spoke          => 22000.0
  :hub            => 6000.0
  :sticky         => 9000.0
}

pub type Playback {
  web: Frozen<Web>,
  pub readonly pose: Pose,

  // The last stop that she has passed, and how far beyond it she is.
  stop: Size = 0,
  beyond: F64 = 0.0,
}

pub fn Playback.new(take web: Web) -> Playback {
  Playback { pose: Pose { place: Vector.of(web.route[0]) }, web: Frozen.of(web) }
}

pub fn Playback.is_over(self) -> Bool { @stop + 1 >= @web.route.size }

// The wood, and the threads that she has tied so far.
pub fn Playback.laid(self) -> [Strand] {
  @web.strands[..@web.strands.partition_point(strand => strand.tied <= @stop)]
}

pub fn Playback.next_thread(self) -> Strand? { @web.strands.get(@laid().size) }

// Where the thread that she's carrying is fastened, if she's carrying one.
pub fn Playback.dragline(self) -> Vector? {
  thread = try @next_thread()
  if thread.begun <= @stop { Vector.of(thread.line.from) } else { none }
}

pub fn Playback.advance(edit self, seconds: F64) {
  thread = @next_thread() else return
  @beyond += speed(thread.material) * seconds
  while not @is_over() {
    leg = Line { from: @web.route[@stop], to: @web.route[@stop + 1] }
    length = F64(leg.length())
    if @beyond < length { return @pose.move_to(along(leg, @beyond / length), seconds) }
    @beyond -= length
    @stop += 1
  }

  @pose.move_to(Vector.of(@web.position()), seconds)
}

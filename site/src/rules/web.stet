// A web, with the route that the spider took to build it. Other files can only change one by having
// her walk, fasten and tie, or by tearing it, so whatever they ask, the claims on Web hold.
import ./geometry { Line, Point }

const hole_radius = 240

pub type Material = wood | frame | spoke | hub | sticky

// A piece of wood, or a thread. `begun` and `tied` are the stops on her route at which she fixed a
// thread's two ends, and `torn` is the one that she had reached when it broke. Wood is there from
// the start. A scar `replaces` the thread of her first spinning that has that index.
pub data Strand {
  line: Line,
  material: Material,
  begun: Size = 0,
  tied: Size = 0,
  torn: Size? = none,
  replaces: Size? = none,
}

pub fn Strand.is_whole(self) -> Bool { @torn is none }
pub fn Strand.is_scar(self) -> Bool { @replaces is not none }

// Whether a tear at this point would take it.
pub fn Strand.is_taken_by(self, tear: Point) -> Bool {
  claim result == (@material == :sticky and @torn is none and @line.passes_within(240, tear))

  @material == :sticky and @is_whole() and @line.passes_within(hole_radius, tear)
}

pub fn Strand.silk(self) -> Int {
  if @material == :wood { 0 } else { @line.length() }
}

pub type Refusal = no_foothold | no_anchor | out_of_silk

pub type Web {
  // The wood, and all that she has laid, whether or not it has been torn since.
  pub readonly strands: List<Strand>,
  pub readonly route: List<Point>,
  pub readonly supply: Size,
  pub readonly used: Int,

  // The stop at which the thread that she's trailing is fixed.
  fastened: Size,

  // The strand that she last walked along.
  underfoot: Size,
} where fastened < route.size and underfoot < strands.size
  // Both ends of every thread are on wood, or on a thread that was laid before it.
  claim are_joined(@strands)
  // No thread relies on a sticky one, since those can be torn.
  claim every i, strand in @strands {
    strand.material == :wood
      or (is_anchored(strand.line.from, @strands, i) and is_anchored(strand.line.to, @strands, i))
  }
  claim every strand in @strands { strand.is_whole() or strand.material == :sticky }
  // Each leg of her route runs along one strand, which was there before she set out on that leg,
  // and wasn't torn until she had finished it.
  claim every stop in 1..@route.size {
    any strand in @strands {
      strand.tied < stop
        and (if strand.torn is some(torn) { stop <= torn })
        and strand.line.touches(@route[stop - 1])
        and strand.line.touches(@route[stop])
    }
  }
  // She went to both ends of every thread.
  claim every strand in @strands {
    strand.begun <= strand.tied < @route.size
      and (strand.material == :wood
        or (strand.line.from == @route[strand.begun] and strand.line.to == @route[strand.tied]))
  }
  // She never stands on thin air.
  claim every point in @route { is_held(point, @strands, @strands.size) }
  // All her threads together, torn or not, are no longer than her supply of silk.
  claim @used == @strands.sum(strand => strand.silk()) and @used <= @supply

// Whether the point is on one of the first `count` strands.
spec fn is_held(point: Point, strands: [Strand], count: Int) -> Bool {
  any i, strand in strands { i < count and strand.line.touches(point) }
}

// The same, on a strand that isn't sticky.
spec fn is_anchored(point: Point, strands: [Strand], count: Int) -> Bool {
  any i, strand in strands {
    i < count and strand.material != :sticky and strand.line.touches(point)
  }
}

pub spec fn are_joined(strands: [Strand]) -> Bool {
  every i, strand in strands {
    strand.material == :wood
      or (is_held(strand.line.from, strands, i) and is_held(strand.line.to, strands, i))
  }
}

// The claims on Web ask nothing of wood, so each function says that it adds none.
pub spec fn Web.wood(self) -> [Line] {
  @strands.filter(strand => strand.material == :wood).map(strand => strand.line)
}

// She starts at the far end of the last piece of wood.
pub fn Web.new(wood: [Line], supply: Size) -> Web {
  require not wood.is_empty()
  claim result.supply == supply and result.used == 0
  claim result.wood() == wood

  strands = wood.map(line => Strand { line, material: :wood })
  Web {
    strands,
    route: [wood[wood.size - 1].to],
    supply,
    used: 0,
    fastened: 0,
    underfoot: wood.size - 1,
  }
}

pub fn Web.position(self) -> Point { @route[@route.size - 1] }

// Lets her use the silk that she has kept back.
pub fn Web.release_silk(edit self, reserve: Size) {
  claim identical(self, Web { ..old self, supply: @supply }) and @supply == old @supply + reserve

  @supply += reserve
}

// What's left of the web.
pub fn Web.whole(self) -> List<Strand> {
  // Both ends of every thread that's left are on wood, or on an earlier thread that's left too.
  claim are_joined(result)
  claim result == @strands.filter(strand => strand.torn is none)

  @strands.filter(strand => strand.is_whole())
}

pub fn Web.mending_silk(self) -> Int { @strands.filter(it => it.is_scar()).sum(it => it.silk()) }

// Breaks the sticky threads near a point. Their silk isn't won back.
pub fn Web.tear(edit self, point: Point) {
  claim identical(self, Web { ..old self, strands: @strands })
  claim @strands.size == old @strands.size and @wood() == old @wood()
  claim every i, was in old @strands {
    @strands[i]
      == if was.is_taken_by(point) { Strand { ..was, torn: @route.size - 1 } } else { was }
  }

  stop = @route.size - 1
  @strands =
    @strands.map(it => if it.is_taken_by(point) { Strand { ..it, torn: stop } } else { it })
}

// Walks to a point, along the strand that has this index.
pub fn Web.walk(edit self, along: Size, to: Point) {
  require along < @strands.size
  spec line = (old @strands)[along].line
  spec is_whole = (old @strands)[along].is_whole()
  claim succeeds == (is_whole and line.touches(old @position()) and line.touches(to))
  claim if fails { identical(self, old self) } else { @route == old @route + [to] }
  claim identical(self, Web { ..old self, route: @route, underfoot: @underfoot })

  if not @strands[along].is_whole() { fail Refusal.no_foothold }
  foothold = @strands[along].line
  if not (foothold.touches(@position()) and foothold.touches(to)) { fail Refusal.no_foothold }
  @route.push(to)
  @underfoot = along
}

// Starts a new thread where she stands. It trails behind her until she ties it.
pub fn Web.fasten(edit self) {
  claim identical(self, Web { ..old self, fastened: @route.size - 1 })

  @fastened = @route.size - 1
}

// Pulls the trailing thread taut, and ties it where she stands.
pub fn Web.tie(edit self, material: Material, replaces: Size? = none) {
  require material != :wood
  spec from = (old @route)[old @fastened]
  spec length = geometry.distance(from, old @position())
  spec has_anchors = is_anchored(from, old @strands, old @strands.size)
    and is_anchored(old @position(), old @strands, old @strands.size)
  claim succeeds == (has_anchors and old @used + length <= @supply)
  claim if fails { identical(self, old self) } else { @used == old @used + length }
  claim @supply == old @supply and @wood() == old @wood()
  claim if succeeds {
    @strands
      == old @strands + [
        Strand {
          line: Line { from, to: old @position() },
          material,
          begun: old @fastened,
          tied: @route.size - 1,
          replaces,
        },
      ]
  }

  line = Line { from: @route[@fastened], to: @position() }
  if not (@has_anchor_at(line.from) and @has_anchor_at(line.to)) { fail Refusal.no_anchor }
  if @used + line.length() > @supply { fail Refusal.out_of_silk }
  @strands.push(Strand { line, material, begun: @fastened, tied: @route.size - 1, replaces })
  @used += line.length()
  @fastened = @route.size - 1
}

fn Web.has_anchor_at(self, point: Point) -> Bool {
  claim result == is_anchored(point, @strands, @strands.size)

  // A thread usually runs from her last knot to the strand that she's on, which saves a search.
  point == @strands[@strands.size - 1].line.to
    or @strands[@underfoot].anchors(point)
    or @strands.any(strand => strand.anchors(point))
}

fn Strand.anchors(self, point: Point) -> Bool { @material != :sticky and @line.touches(point) }

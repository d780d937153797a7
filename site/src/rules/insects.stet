// The insects that can be released, and what can become of one.
import ./geometry { Point }
import ./sector { Sector }

// An insect is held if at least `grip` sticky threads lie across its `span`, or fewer where there
// are extra spokes. If it isn't held, a heavy one tears a hole and a light one slips through.
// `meal` is what it's worth to her.
pub table Insect | label: Str | span: u16 | grip: Int | is_heavy: Bool | meal: Int {
  gnat           | "Gnat"     | 100       | 2         | false          | 1
  fly            | "Fly"      | 220       | 2         | false          | 2
  moth           | "Moth"     | 320       | 4         | true           | 3
  beetle         | "Beetle"   | 340       | 7         | true           | 4
}

pub type Outcome = caught | escaped | tore | missed

pub data Strike { insect: Insect, point: Point, sector: Sector, outcome: Outcome }

// Reads a PNG that a browser has made, since this toolchain has no decoder. Anything else panics.

// Each pixel is four bytes: red, green, blue and opacity.
pub data Picture { width: Int, height: Int, bytes: List<u8> }

pub fn Picture.red_at(self, x: Int, y: Int) -> Int { @bytes[4 * (y * @width + x)] }
pub fn Picture.green_at(self, x: Int, y: Int) -> Int { @bytes[4 * (y * @width + x) + 1] }
pub fn Picture.blue_at(self, x: Int, y: Int) -> Int { @bytes[4 * (y * @width + x) + 2] }

pub fn decode(file: [u8]) -> Picture {
  if not file[1..].starts_with("PNG") or file[24] != 8 or file[25] != 6 {
    panic("it's a PNG with four bytes to a pixel")
  }

  var packed = List<u8>(), at = 8
  while at < file.size {
    size = number_at(file, at)
    if file[at + 4..].starts_with("IDAT") { packed.extend(file[at + 8..at + 8 + size]) }
    at += size + 12
  }

  (width, height) = (number_at(file, 16), number_at(file, 20))
  Picture { width, height, bytes: unfilter(inflate(packed[2..]), 4 * width) }
}

fn number_at(file: [u8], at: Int) -> Int { file.be32(at) else panic("the file is whole") }

// Each row begins with a byte that says how its pixels are guessed from their neighbors.
fn unfilter(rows: [u8], stride: Int) -> List<u8> {
  var bytes = List<u8>()
  for row in rows.chunks(stride + 1) {
    for i, error in row[1..] {
      here = bytes.size
      left = if i >= 4 { Int(bytes[here - 4]) } else { 0 }
      above = if here >= stride { Int(bytes[here - stride]) } else { 0 }
      corner = if i >= 4 and here >= stride { Int(bytes[here - stride - 4]) } else { 0 }
      guess = match row[0] {
        0 => 0
        1 => left
        2 => above
        3 => (left + above) / 2
        else => paeth(left, above, corner)
      }

      bytes.push(u8.wrap(guess + error))
    }
  }

  bytes
}

fn paeth(left: Int, above: Int, corner: Int) -> Int {
  (to_left, to_above) = ((above - corner).abs(), (left - corner).abs())
  to_corner = (left + above - 2 * corner).abs()
  if to_left <= min(to_above, to_corner) { return left }
  if to_above <= to_corner { above } else { corner }
}

// The rest is DEFLATE, as in RFC 1951.
type Bits { bytes: [u8], at: Int = 0 }

fn Bits.number(edit self, count: Int) -> Int {
  var value = 0
  for place in 0..count {
    value += ((Int(@bytes[@at / 8]) >> (@at % 8)) & 1) << place
    @at += 1
  }

  value
}

// How many of a Huffman code's words have each length, and its symbols in the order of their words.
data Code { counts: List<Int>, symbols: List<Int> }

fn Code.new(lengths: [Int]) -> Code {
  Code {
    counts: List.filled_by(16, length => lengths.count(it => it == length)),
    symbols: List
      .filled_by(lengths.size, i => i)
      .filter(i => lengths[i] > 0)
      .sorted_by(i => lengths[i]),
  }
}

fn Bits.symbol(edit self, code: Code) -> Int {
  var word = 0, passed = 0
  for count in code.counts[1..] {
    word = 2 * word + @number(1)
    if word < count { return code.symbols[passed + word] }
    word -= count
    passed += count
  }

  panic("the word is in the code")
}

// A block's codes for its literals and lengths, and for its distances.
fn Bits.codes(edit self, is_fixed: Bool) -> (Code, Code) {
  if is_fixed {
    fixed = List.filled(144, 8) + List.filled(112, 9) + List.filled(24, 7) + List.filled(8, 8)
    return (Code(fixed), Code(List.filled(30, 5)))
  }

  literals = 257 + @number(5)
  distances = 1 + @number(5)
  order = [16, 17, 18, 0, 8, 7, 9, 6, 10, 5, 11, 4, 12, 3, 13, 2, 14, 1, 15]
  var header = List.filled(19, 0), lengths = List<Int>()
  for i in 0..4 + @number(4) { header[order[i]] = @number(3) }
  code = Code(header)
  while lengths.size < literals + distances {
    (count, length) = match @symbol(code) {
      16 => (3 + @number(2), lengths[lengths.size - 1])
      17 => (3 + @number(3), 0)
      18 => (11 + @number(7), 0)
      other => (1, other)
    }

    lengths.grow_by(count, length)
  }

  (Code(lengths[..literals]), Code(lengths[literals..]))
}

// A length or a distance. After the first two groups of symbols, each takes one more extra bit.
fn Bits.amount(edit self, symbol: Int, group: Int) -> Int {
  if symbol < group { return symbol }
  extra = symbol / group - 1
  ((group + symbol % group) << extra) + @number(extra)
}

fn inflate(packed: [u8]) -> List<u8> {
  var bits = Bits { bytes: packed }, bytes = List<u8>(), is_last = false
  while not is_last {
    is_last = bits.number(1) == 1
    kind = bits.number(2)
    if kind == 0 {
      bits.at = 8 * bits.at.ceil_div(8)
      for _ in 0..bits.number(32) % 65_536 { bytes.push(u8(bits.number(8))) }
      continue
    }

    (literals, distances) = bits.codes(kind == 1)
    loop {
      symbol = bits.symbol(literals)
      if symbol == 256 { break }
      if symbol < 256 {
        bytes.push(u8(symbol))
        continue
      }

      length = if symbol == 285 { 258 } else { 3 + bits.amount(symbol - 257, 4) }
      far = bits.symbol(distances)
      distance = 1 + bits.amount(far, 2)
      for _ in 0..length { bytes.push(bytes[bytes.size - distance]) }
    }
  }

  bytes
}

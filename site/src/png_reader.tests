// Just enough of PNG and DEFLATE (RFC 1951) to read a picture that a canvas has saved. It trusts
// its input, and checks no checksums.
import test_tabs { TestColor }
import cursor/low_bits { Reader }

pub type Picture { pub readonly width: Int, pub readonly height: Int, rows: List<List<u8>> }

const bytes_per_pixel = 4

pub fn Picture.pixel_at(self, x: Int, y: Int) -> TestColor {
  pixel = @rows[y][x * bytes_per_pixel..]
  TestColor { r: pixel[0], g: pixel[1], b: pixel[2], a: pixel[3] }
}

pub fn read_png(file: [u8]) -> Picture {
  if file[24..29] != [8, 6, 0, 0, 0] { panic("not a plain PNG of 8-bit RGBA") }
  (width, height) = (number_at(file, 16), number_at(file, 20))
  var compressed = List<u8>(), chunk = 8
  while chunk < file.size {
    size = number_at(file, chunk)
    if file[chunk + 4..].starts_with("IDAT") { compressed.extend(file[chunk + 8..][..size]) }
    chunk += size + 12
  }

  filtered = inflate(compressed[2..])
  var rows = List<List<u8>>(), row = List.filled(width * bytes_per_pixel, u8(0))
  for line in filtered.chunks(1 + width * bytes_per_pixel) {
    row = unfiltered(line[0], line[1..], row)
    rows.push(row)
  }

  Picture { width, height, rows }
}

fn number_at(file: [u8], at: Int) -> Int { file.be32(at) else panic("the file is cut short") }

// A row is stored as its differences from a guess, and `filter` says how to guess.
fn unfiltered(filter: u8, differences: [u8], above: [u8]) -> List<u8> {
  var row = List<u8>()
  for i, difference in differences {
    back = i - bytes_per_pixel
    (left, corner) = if back < 0 { (0, 0) } else { (Int(row[back]), Int(above[back])) }
    up = Int(above[i])
    guess = match filter {
      0 => 0
      1 => left
      2 => up
      3 => (left + up) / 2
      else => [left, up, corner].min_by(near => (left + up - corner - near).abs()) else left
    }

    row.push(u8.wrap(guess + difference))
  }

  row
}

// A Huffman code: how many symbols have each length, and the symbols with the shortest first.
type Code { counts: List<Int>, symbols: List<Int> }

fn Code.new(lengths: [Int]) -> Code {
  used = List.filled_by(lengths.size, symbol => Int(symbol)).filter(symbol => lengths[symbol] > 0)
  Code {
    counts: List.filled_by(15, i => Int(lengths.count(length => length == i + 1))),
    symbols: used.sorted_by(symbol => lengths[symbol]),
  }
}

fn Code.next_symbol(self, edit bits: Reader) -> Int {
  var rank = 0, passed = 0
  for count in @counts {
    rank = 2 * rank + bits.unsigned(1)
    if rank < count { return @symbols[passed + rank] }
    rank -= count
    passed += count
  }

  panic("no such symbol")
}

fn inflate(compressed: [u8]) -> List<u8> {
  var bits = low_bits.reader(compressed), bytes = List<u8>()
  loop {
    is_last = bits.unsigned(1) == 1
    match bits.unsigned(2) {
      0 => copy_block(edit bits, edit bytes)
      kind => {
        (literals, distances) = if kind == 1 { fixed_codes() } else { read_codes(edit bits) }
        inflate_block(edit bits, literals, distances, edit bytes)
      }
    }

    if is_last { return bytes }
  }
}

fn copy_block(edit bits: Reader, edit bytes: List<u8>) {
  _ = bits.align()
  size = bits.unsigned(16)
  bits.skip(16)
  for _ in 0..size { bytes.push(u8(bits.unsigned(8))) }
}

fn fixed_codes() -> (Code, Code) {
  lengths = List.filled(144, 8) + List.filled(112, 9) + List.filled(24, 7) + List.filled(8, 8)
  (Code(lengths), Code(List.filled(30, 5)))
}

fn read_codes(edit bits: Reader) -> (Code, Code) {
  literal_count = 257 + bits.unsigned(5)
  distance_count = 1 + bits.unsigned(5)
  header_count = 4 + bits.unsigned(4)
  order = [16, 17, 18, 0, 8, 7, 9, 6, 10, 5, 11, 4, 12, 3, 13, 2, 14, 1, 15]
  var header_lengths = List.filled(order.size, 0), lengths = List<Int>()
  for symbol in order[..header_count] { header_lengths[symbol] = bits.unsigned(3) }
  header = Code(header_lengths)
  while lengths.size < literal_count + distance_count {
    match header.next_symbol(edit bits) {
      16 => lengths.grow_by(3 + bits.unsigned(2), lengths[lengths.size - 1])
      17 => lengths.grow_by(3 + bits.unsigned(3), 0)
      18 => lengths.grow_by(11 + bits.unsigned(7), 0)
      length => lengths.push(length)
    }
  }

  (Code(lengths[..literal_count]), Code(lengths[literal_count..]))
}

fn inflate_block(edit bits: Reader, literals: Code, distances: Code, edit bytes: List<u8>) {
  loop {
    symbol = literals.next_symbol(edit bits)
    if symbol == 256 { return }
    if symbol < 256 {
      bytes.push(u8(symbol))
      continue
    }

    length = if symbol == 285 { 258 } else { 3 + read_amount(edit bits, symbol - 257, 4) }
    distance_symbol = distances.next_symbol(edit bits)
    distance = 1 + read_amount(edit bits, distance_symbol, 2)
    for _ in 0..length { bytes.push(bytes[bytes.size - distance]) }
  }
}

// After the first two groups of symbols, each group takes one more extra bit than the last.
fn read_amount(edit bits: Reader, symbol: Int, group_size: Int) -> Int {
  if symbol < 2 * group_size { return symbol }
  extra = symbol / group_size - 1
  ((group_size + symbol % group_size) << extra) + bits.unsigned(extra)
}

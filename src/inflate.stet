// Undoes deflate (RFC 1951), for data that arrives in pieces and may be damaged in any way.
import cursor
import cursor/low_bits { Reader }

pub type Damaged {}

// How far back a block may copy from.
pub const history_size = 32768

pub type Inflater {
  input: List<u8> = [],
  position: Int = 0,  // in bits
  block: Block = :header,
  is_last_block: Bool = false,
} where 0 <= position <= 8 * input.size

type Block = header | stored(u16) | fixed | dynamic(Codes) | finished

pub type Pause = reached_goal | needs_input | finished

pub fn Inflater.new() -> Inflater { Inflater {} }

pub fn Inflater.add(edit self, piece: [u8]) {
  @input.remove_range(0, @position / 8)
  @position %= 8
  @input.extend(piece)
}

// How many of the bytes that were added haven't been touched.
pub fn Inflater.unused(self) -> Int { @input.size - (@position + 7) / 8 }

// Adds to `output` until it has `goal` bytes, or up to 257 more. It has to end with the last
// `history_size` bytes that were given before.
pub fn Inflater.unpack(edit self, edit output: List<u8>, goal: Size) -> Pause {
  claim never panics
  claim terminates

  while output.size < goal {
    decreases (8 * @input.size - @position, if @block is :stored(_) { 1 } else { 0 })

    if @block is :finished { return :finished }
    if not @step(edit output, goal) { return :needs_input }
  }

  :reached_goal
}

// Reads a block's header, or some of its contents. Returns false if the input is too short for any.
fn Inflater.step(edit self, edit output: List<u8>, goal: Size) -> Bool {
  claim @input == old @input
  claim if succeeds and result {
    @position > old @position
      or (@position == old @position and old @block is :stored(_) and @block is not :stored(_))
  }

  start = @position
  var bits = low_bits.reader(@input)
  {
    bits.skip(start)
    has_ended = match edit @block {
      :header => {
        is_last = bits.unsigned(1) == 1
        @block = read_header(edit bits)
        @is_last_block = is_last
        false
      }
      :stored(left) => copy_stored(edit bits, @input, edit left, edit output, goal)
      :fixed => fixed_codes.decode(edit bits, edit output, goal)
      :dynamic(codes) => codes.decode(edit bits, edit output, goal)
      :finished => false
    }

    if has_ended {
      @block = if @is_last_block { :finished } else { :header }
    }

    @position = bits.position
    has_ended or @position > start
  } catch cursor.Error(_) {
    false
  }
}

fn read_header(edit bits: Reader) -> Block {
  match bits.unsigned(2) {
    0 => {
      _ = bits.align()
      size = bits.unsigned(16)
      if size + bits.unsigned(16) != 0xffff { fail Damaged {} }
      :stored(u16(size))
    }
    1 => :fixed
    2 => :dynamic(read_codes(edit bits))
    else => fail Damaged {}
  }
}

// Returns whether the block has ended.
fn copy_stored(
  edit bits: Reader,
  input: [u8],
  edit left: u16,
  edit output: List<u8>,
  goal: Size,
) -> Bool {
  bytes = input[bits.position / 8..].first_items(min(Int(left), goal - output.size))
  bits.skip(8 * bytes.size)
  output.extend(bytes)
  left -= u16(bytes.size)
  left == 0
}

// The first code is for bytes, the block's end and the lengths of copies.
type Codes { literals: Code, distances: Code }

const end_of_block = 256

const fixed_codes = Codes {
  literals: Code.of(List.filled_by(max_symbols, symbol => fixed_length(symbol))),
  distances: Code.of(List.filled(32, CodeLength(5))),
}

table fixed_length(symbol: Int) -> CodeLength {
  144..=255 => 9
  256..=279 => 7
  0..=143   => 8
  else      => 8
}

const length_order = [16, 17, 18, 0, 8, 7, 9, 6, 10, 5, 11, 4, 12, 3, 13, 2, 14, 1, 15]

// A block gives the lengths of its two codes in a third.
fn read_codes(edit bits: Reader) -> Codes {
  literal_count = 257 + bits.unsigned(5)
  count = literal_count + 1 + bits.unsigned(5)
  var third = List.filled(length_order.size, CodeLength(0))
  for symbol in length_order[..4 + bits.unsigned(4)] { third[symbol] = bits.unsigned(3) }

  code = Code.of(third)
  var lengths = List<CodeLength>()
  while lengths.size < count {
    (symbol, size) = code.find(bits.peek())
    bits.skip(size)
    match symbol {
      0..=15 => lengths.push(symbol)
      16 => {
        last = lengths.last() else fail Damaged {}
        lengths.grow_by(3 + bits.unsigned(2), last)
      }
      17 => lengths.grow_by(3 + bits.unsigned(3), 0)
      18 => lengths.grow_by(11 + bits.unsigned(7), 0)
      else => fail Damaged {}
    }
  }

  if lengths.size > count { fail Damaged {} }
  Codes {
    literals: Code.of(lengths[..literal_count]),
    distances: Code.of(lengths[literal_count..]),
  }
}

// Stops at the goal, or before a byte or a copy that isn't all there. Returns whether the block has
// ended.
fn Codes.decode(self, edit bits: Reader, edit output: List<u8>, goal: Size) -> Bool {
  claim bits.position >= old bits.position
  claim if succeeds and result { bits.position > old bits.position }

  while output.size < goal {
    // A copy takes 48 bits at most, so one look has all of it.
    next = bits.peek()
    (symbol, size) = @literals.find(next)
    if size > bits.remaining() { break }
    if symbol <= end_of_block {
      bits.skip(size)
      if symbol == end_of_block { return true }
      output.push(u8(symbol))
      continue
    }

    lengths = length_ranges.get(symbol - 257) else fail Damaged {}
    distance_start = size + lengths.extra_bits
    (distance_symbol, distance_size) = @distances.find(next >> distance_start)
    extra_start = distance_start + distance_size
    if extra_start > bits.remaining() { break }
    distances = distance_ranges.get(distance_symbol) else fail Damaged {}
    if extra_start + distances.extra_bits > bits.remaining() { break }
    bits.skip(extra_start + distances.extra_bits)
    repeat(edit output, distances.pick(next >> extra_start), lengths.pick(next >> size))
  }

  false
}

// The copy may be longer than its distance, and then it repeats its own first bytes.
fn repeat(edit output: List<u8>, distance: Int, length: Int) {
  require distance > 0, length > 0

  if distance > output.size { fail Damaged {} }
  from = output.size - distance
  var to = output.size
  output.grow_by(length, 0)
  while to < output.size {
    count = min(to - from, output.size - to)
    output.copy_items(from, to, count)
    to += count
  }
}

// The numbers that one symbol stands for. The bits after it pick one.
type Range { first: Int, extra_bits: Int } where 1 <= first <= history_size, 0 <= extra_bits <= 13

fn Range.pick(self, bits: u64) -> Int { @first + Int(bits & ((1 << @extra_bits) - 1)) }

const length_ranges = ranges(3, 28, 4) + [Range { first: 258, extra_bits: 0 }]
const distance_ranges = ranges(1, 30, 2)

// The first two groups have no extra bits, and each later one has one more.
fn ranges(start: Int, count: Size, group_size: Int) -> List<Range> {
  var all = List<Range>(), first = start
  for symbol in 0..count {
    extra_bits = max(symbol / group_size - 1, 0)
    all.push(Range { first, extra_bits })
    first += 1 << extra_bits
  }

  all
}

const max_code_length = 15
const quick_bits = 10
const max_symbols = 288
const no_symbol = 0xfff

type Symbol = Int where 0 <= it < max_symbols
type CodeLength = Int where 0 <= it <= max_code_length

// A Huffman code. Its words count upward, by length and then by symbol.
type Code {
  quick: List<u16>,  // by the next bits: 16 * symbol + length, or 0 if the word is longer
  long_words: List<Word>,
} where quick.size == 1 << quick_bits

// `end` is the next word, padded to 16 bits with zeros.
type Word { symbol: u16, length: CodeLength, end: Int } where length > quick_bits

// A length of 0 leaves its symbol out. A code may leave words unused, but can't run out of them.
fn Code.of(lengths: [CodeLength]) -> Code {
  require lengths.size <= max_symbols

  var words = List<(Symbol, CodeLength)>()
  for symbol, length in lengths {
    if length > 0 { words.push((symbol, length)) }
  }

  words.sort_by_int(((_, length)) => length)
  var quick = List.filled(1 << quick_bits, u16(0)), long_words = List<Word>(), end = 0
  for (symbol, length) in words {
    word = u16.of(end) else fail Damaged {}
    end = Int(word) + (1 << (16 - length))
    if length > quick_bits {
      long_words.push(Word { symbol: u16(symbol), length, end })
      continue
    }

    for at in Int(word.reverse_bits())..quick.size by 1 << length {
      quick[at] = u16(16 * symbol + length)
    }
  }

  Code { quick, long_words }
}

// Returns the symbol whose word these bits begin with, or `no_symbol`, and how many bits show that.
inline fn Code.find(self, bits: u64) -> (u16, CodeLength) {
  entry = @quick[Int(bits % (1 << quick_bits))]
  length = Int(entry % 16)
  if length > 0 { return (entry / 16, length) }

  padded = u16.wrap(bits).reverse_bits()
  word = @long_words.get(@long_words.partition_point(long => long.end <= padded))
    else return (no_symbol, max_code_length)
  (word.symbol, word.length)
}

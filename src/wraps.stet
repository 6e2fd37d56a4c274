// Joins the lines of a manifest that arrives in pieces. A wrap is a line break and the one space
// after it, and is read as nothing.

// The rule, for one byte of a whole file.
spec fn is_in_wrap(file: [u8], at: Int) -> Bool {
  match file.get(at) {
    some('\r') => file.get(at + 1) == ' ' or (file.get(at + 1) == '\n' and file.get(at + 2) == ' ')
    some('\n') => file.get(at + 1) == ' '
    some(' ') => file.get(at - 1) is some('\r' | '\n')
    else => false
  }
}

// The offsets before `end` of the bytes that are in no wrap.
pub spec fn kept_before(file: [u8], end: Int) -> [Int] {
  decreases end
  claim result.size <= max(end, 0) and every at in result { 0 <= at < end }
  claim every i, at in result {
    every later in i + 1..result.size { at < result[later] }
  }

  if end <= 0 { return [] }
  kept_before(file, end - 1) + if is_in_wrap(file, end - 1) { [] } else { [end - 1] }
}

pub spec fn joined(file: [u8]) -> [u8] { kept_before(file, file.size).map(at => file[at]) }

// It holds only a window of the joined text, however many wraps there are.
pub type Joiner {
  unread: List<u8> = [],
  position: Size = 0,  // of `unread`, in the stored bytes
  pub readonly text: List<u8> = [],
  pub readonly offsets: List<Size> = [],                    // where each byte of `text` is stored
  pub readonly start: Size = 0,                             // of `text`, in the whole joined text
  pub readonly file: ProofOnly<List<u8>> = proof_only([]),  // all the pieces so far
  pub readonly whole_text: ProofOnly<List<u8>> = proof_only([]),
  pub readonly all_offsets: ProofOnly<List<Size>> = proof_only([]),
}
  claim @position <= @file.size and @unread == @file[@position..]
  claim @start <= @whole_text.size and @whole_text.size == @all_offsets.size
  claim @text == @whole_text[@start..] and @offsets == @all_offsets[@start..]
  claim every i, at in @all_offsets { at < @position and @file[at] == @whole_text[i] }

// Whether it has done as the rule says, if the file turns out to be this.
pub spec fn Joiner.is_right_so_far(self, whole: [u8]) -> Bool {
  @all_offsets == kept_before(whole, @position) and not is_inside_wrap(whole, @position)
}

spec fn is_inside_wrap(file: [u8], at: Int) -> Bool {
  file.get(at - 1) is some('\r' | '\n') and is_in_wrap(file, at - 1)
}

pub fn Joiner.new() -> Joiner {
  claim every whole: List<u8> { result.is_right_so_far(whole) }
  claim result.file.is_empty() and result.whole_text.is_empty()

  Joiner {}
}

pub fn Joiner.add(edit self, piece: [u8]) {
  claim every whole: List<u8> {
    if @file.is_prefix_of(whole) and (old self).is_right_so_far(whole) { @is_right_so_far(whole) }
  }

  claim @file == old @file + piece and @extends(old self)
  claim terminates

  @unread.extend(piece)
  @file = proof_only(@file + piece)

  // The last two bytes may begin a wrap.
  @join_to(@unread.size - 2)
}

pub fn Joiner.finish(edit self) {
  claim if @file.size <= Size.max_items() and (old self).is_right_so_far(@file) {
    @all_offsets == kept_before(@file, @file.size) and @whole_text == joined(@file)
  }

  claim @file == old @file and @extends(old self)
  claim terminates

  @join_to(@unread.size)
}

pub spec fn Joiner.extends(self, before: Joiner) -> Bool {
  @start == before.start
    and before.whole_text.is_prefix_of(@whole_text)
    and before.all_offsets.is_prefix_of(@all_offsets)
}

// Drops the joined text before this offset in it.
pub fn Joiner.forget_before(edit self, start: Size) {
  require @start <= start <= @start + @text.size

  @text.remove_range(0, start - @start)
  @offsets.remove_range(0, start - @start)
  @start = start
}

fn Joiner.join_to(edit self, end: Int) {
  require end <= @unread.size
  claim every whole: List<u8> {
    if (old self).sees(whole, end) and (old self).is_right_so_far(whole) { @is_right_so_far(whole) }
  }

  claim @file == old @file and @extends(old self) and @position >= old @position + end
  claim terminates

  var at = 0
  while at < end {
    decreases @unread.size - at

    // Each step takes a whole wrap, or one byte that's in none.
    invariant every whole: List<u8> {
      if (old self).sees(whole, end) and (old self).is_right_so_far(whole) {
        @all_offsets == kept_before(whole, @position + at)
          and not is_inside_wrap(whole, @position + at)
      }
    }

    match @unread[at..] {
      ['\r', '\n', ' ', ..] => at += 3
      ['\r' | '\n', ' ', ..] => at += 2
      else => {
        @text.push(@unread[at])
        @offsets.push(@position + at)
        @whole_text = proof_only(@whole_text + [@unread[at]])
        @all_offsets = proof_only(@all_offsets + [@position + at])
        at += 1
      }
    }
  }

  @unread.remove_range(0, at)
  @position += at
}

// Whether enough of this file has come to tell if a wrap begins at each unread byte before `end`.
spec fn Joiner.sees(self, whole: [u8], end: Int) -> Bool {
  @file.is_prefix_of(whole) and (end + 2 <= @unread.size or whole.size == @file.size)
}

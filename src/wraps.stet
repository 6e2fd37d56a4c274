// Joins the lines of a manifest that arrives in pieces. A wrap is a line break and the one space
// after it, and is read as nothing.

// It holds only a window of the joined text, however many wraps there are.
pub type Joiner {
  unread: List<u8> = [],
  position: Size = 0,  // of `unread`, in the stored bytes
  pub readonly text: List<u8> = [],
  pub readonly offsets: List<Size> = [],  // where each byte of `text` is stored
  pub readonly start: Size = 0,           // of `text`, in the whole joined text
}

pub fn Joiner.new() -> Joiner { Joiner {} }

pub fn Joiner.add(edit self, piece: [u8]) {
  @unread.extend(piece)

  // The last two bytes may begin a wrap.
  @join_to(@unread.size - 2)
}

pub fn Joiner.finish(edit self) { @join_to(@unread.size) }

// Drops the joined text before this offset in it.
pub fn Joiner.forget_before(edit self, start: Size) {
  require @start <= start <= @start + @text.size

  @text.remove_range(0, start - @start)
  @offsets.remove_range(0, start - @start)
  @start = start
}

fn Joiner.join_to(edit self, end: Int) {
  require end <= @unread.size

  var at = 0
  while at < end {
    match @unread[at..] {
      ['\r', '\n', ' ', ..] => at += 3
      ['\r' | '\n', ' ', ..] => at += 2
      else => {
        @text.push(@unread[at])
        @offsets.push(@position + at)
        at += 1
      }
    }
  }

  @unread.remove_range(0, at)
  @position += at
}

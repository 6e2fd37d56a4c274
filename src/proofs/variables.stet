// Shows that a shell variable's opening reads the same in a window as in the whole file.
part of variables

// A claim can't make a call that edits its opening, so this returns the edited one.
pub spec fn Opening.stepped(self, bytes: [u8], at: Size) -> (Opening, Step) {
  claim if result.1 is :in_name(next) {
    every i in at..next { bytes.get(i) != '/' }
  }

  claim if result.1 is :in_name(next) { at < next <= bytes.size }

  var opening = self
  step = opening.step(bytes, at)
  (opening, step)
}

// Two symbols are enough.
pub const reach = 96

pub proof fn steps_are_local(opening: Opening, view: View) {
  require view.has(0, reach)

  spec (near, far) = (
    opening.stepped(view.window, view.anchor),
    opening.stepped(view.file, view.offset + view.anchor),
  )
  claim near.0 == far.0
  claim match (near.1, far.1) {
    (:in_name(a), :in_name(b)) => a + view.offset == b
    (:begins(a), :begins(b)) => a.at + view.offset == b.at and a.unit_size == b.unit_size
    (:no_word, :no_word) => true
    else => false
  }

  pairs_are_local(
    Cursor { bytes: view.window, encoding: opening.encoding, at: view.anchor },
    Cursor { bytes: view.file, encoding: opening.encoding, at: view.offset + view.anchor },
  )
}

pub proof fn openings_are_local(view: View) {
  require view.has(3, reach)
  claim match (
    plain_opening_at(view.window, view.anchor),
    plain_opening_at(view.file, view.offset + view.anchor),
  ) {
    (some(near), some(far)) => near.0 == far.0 and near.1 + view.offset == far.1
    (none, none) => true
    else => false
  }

  wide_openings_are_local(view)
  encoding = wide_opening(view.window, view.anchor)?.encoding else :narrow
  name_starts_are_local(view.near(encoding), view.far(encoding))
}

spec fn wide_choice(bytes: [u8], anchor: Size) -> Encoding? {
  in_order(bytes, anchor, :utf32le, :utf32be) else in_order(bytes, anchor, :utf16le, :utf16be)
}

spec fn in_order(bytes: [u8], anchor: Size, little: Encoding, big: Encoding) -> Encoding? {
  is_little = opens(Cursor { bytes, encoding: little, at: anchor })
  is_big = opens(Cursor { bytes, encoding: big, at: anchor - big.ascii_offset() })
  if is_big and (not is_little or (anchor + 1) % big.unit_size == 0) { return big }
  if is_little { little } else { none }
}

proof fn wide_openings_are_local(view: View) {
  require view.has(3, reach)
  claim wide_choice(view.window, view.anchor) == wide_choice(view.file, view.offset + view.anchor)

  opens_is_local(view.near(:utf16le), view.far(:utf16le))
  opens_is_local(view.near(:utf16be), view.far(:utf16be))
  opens_is_local(view.near(:utf32le), view.far(:utf32le))
  opens_is_local(view.near(:utf32be), view.far(:utf32be))
}

proof fn opens_is_local(window: Cursor, whole: Cursor) {
  require window.is_window_on(whole, reach)
  claim opens(window) == opens(whole)

  name_starts_are_local(window, whole)
}

proof fn name_starts_are_local(window: Cursor, whole: Cursor) {
  require window.is_window_on(whole, reach)
  claim match (name_start(window), name_start(whole)) {
    (some(near), some(far)) => near - window.at == far - whole.at
    (none, none) => true
    else => false
  }

  pairs_are_local(window, whole)
}

spec fn after_symbol(start: Cursor) -> Cursor {
  Cursor { ..start, at: start.at + symbols.symbol_at(start).1 }
}

proof fn pairs_are_local(window: Cursor, whole: Cursor) {
  require window.is_window_on(whole, reach)
  claim symbols.symbol_at(window) == symbols.symbol_at(whole)
  claim symbols.symbol_at(after_symbol(window)) == symbols.symbol_at(after_symbol(whole))

  symbols.symbols_are_local(window, whole)
  symbols.symbols_are_local(after_symbol(window), after_symbol(whole))
}

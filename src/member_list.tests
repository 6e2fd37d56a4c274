import ./zip_samples { Form, Item, deflated, each_form, stored, zip_of }

fn entries_in(bytes: [u8]) -> List<(Text, ZipEntry)> {
  var whole = Source.plain(:memory(bytes)), entries = List<(Text, ZipEntry)>()
  list = find(edit whole)
  each_entry(edit whole, list, (entry, name) => entries.push((name.utf8_lossy(), entry)))
  entries
}

test "the list is read in every form" {
  form = each_form()
  items = [stored("a", "one"), deflated("b/c", "three")]
  bytes = zip_of(items, form)
  var entries = entries_in(bytes)
  if form.is_list_reversed { entries.reverse() }
  expect entries.map(((name, entry)) => (name, entry.packing, entry.packed_size, entry.size))
    == [("a", :stored, 3, 3), ("b/c", :deflated, 7, 5)]
  for at, (name, entry) in entries {
    expect entry.checksum == items[at].checksum
    expect bytes[entry.header..].starts_with("PK\u{3}\u{4}")
    expect bytes[entry.name_start..][..entry.name_size] == name.bytes
  }

  var whole = Source.plain(:memory(bytes))
  list = find(edit whole)
  expect list.first_header == form.prefix.size and list.is_in_order != form.is_list_reversed
}

test "the end is found behind any comment" {
  comment = each("PK\u{5}\u{6} is only its signature, and more follows", "\u{6}".repeat(0xffff))
  expect entries_in(zip_of([stored("a", "")], Form { comment, is_zip64: each(false, true) })).size
    == 1
}

test "an entry may span two reads" {
  names = ["a".repeat(40_000), "b".repeat(0xffff), "c"]
  expect entries_in(zip_of(names.map(name => stored(name, "")))).map(((name, _)) => name) == names
}

test "any size can be stated" {
  (size, expected) = each((5 << 30, 5 << 30), (-1, Size.largest()))
  expect entries_in(zip_of([Item { ..stored("a", ""), size }], Form { is_zip64: true }))[0].1.size
    == expected
}

test "a zip that's cut short or added to has no list" {
  bytes = zip_of([stored("a", "one")], Form { is_zip64: each(false, true), comment: "note" })
  for size in 0..bytes.size { expect entries_in(bytes[..size]) fails Unreadable {} }
  expect entries_in(bytes + [0]) fails Unreadable {}
}

test "the count has to be right" {
  var bytes = zip_of([stored("a", ""), stored("b", "")])
  bytes[bytes.size - 12] = each(0, 1, 3)
  expect entries_in(bytes) fails Unreadable {}
}

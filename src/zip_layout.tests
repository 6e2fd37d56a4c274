import ./zip_samples { Form, Item, deflated, each_form, launcher, stored, zip_of }

fn judge(bytes: [u8]) -> Str {
  var whole = Source.plain(:memory(bytes))
  match shape_of(edit whole) {
    :zip(list) => if is_sound(:memory(bytes), list) { "sound" } else { "unsound" }
    :unopenable => "unopenable"
    :other => "other"
  }
}

fn list_of(bytes: [u8]) -> MemberList {
  var whole = Source.plain(:memory(bytes))
  member_list.find(edit whole)
}

test "each member's data is found in every form" {
  items = [stored("a", "one"), deflated("b/", ""), deflated("b/c", "three"), stored("d", "")]
  form = each_form()
  bytes = zip_of(items, form)
  var found = List<List<u8>>()
  each_member(
    :memory(bytes),
    list_of(bytes),
    (_, data) => found.push(bytes[data.start..data.end()]),
  )
  expect found == items.map(item => item.packed)
  expect judge(bytes) == "sound" and judge(zip_of([], form)) == "sound"
}

test "nothing else may come before the first member" {
  prefix = each(
    "MZ\0\0",
    "JM\u{1}\0\0",
    "JM",
    "#",
    " {launcher}",
    "{launcher}\0",
    "#!" + "\n".repeat(70_000) + "\0",
  )
  expect judge(zip_of([stored("a", "one")], Form { prefix, counts_prefix: each(false, true) }))
    == "unopenable"
}

test "two zips that are joined, or one after a split zip's mark, are unopenable" {
  one = zip_of([stored("a", "one")])
  first = each(one, zip_of([]), concat(["PK\u{7}\u{8}"]), concat(["PK00"]))
  expect judge(first + one) == "unopenable"
}

// Each member takes 34 bytes, and each entry 47.
fn two_members() -> List<u8> { zip_of([stored("a", "one"), stored("b", "two")]) }

test "members can't share a byte, leave one out or lack a header" {
  var bytes = two_members()
  (at, value) = each(
    (68 + 20, 4),       // The first runs into the second.
    (68 + 20, 2),       // It stops short.
    (68 + 47 + 20, 4),  // The second runs into the list.
    (68 + 47 + 20, 2),
    (68 + 47 + 42, 0),  // Both have one header.
    (68 + 47 + 42, 60),
    (0, 0),
    (34, 0),
  )
  bytes[at] = u8(value)
  expect judge(bytes) == "unsound"
}

test "only its own sizes may follow a member that says so" {
  var bytes = zip_of([stored("a", "one")], Form { sizes: :after })
  for at in each([34, 34], [42, 42], [6, 50 + 8]) { bytes[at] = 0 }
  expect judge(bytes) == "unsound"
}

// With batches this small, the time grows as the square of the count.
type Headers = List<u8> where it.size <= 40

test "a list in any order is given in the order of the headers" (headers: Headers) {
  items = [stored("pad", List.filled(256, u8(0)))] + headers.map(_ => stored("a", ""))
  var bytes = zip_of(items)
  first = list_of(bytes).start + 49
  for at, header in headers { bytes.store_le32(first + 47 * at + 42, header) }

  var seen = List<u8>()
  each_in_order(:memory(bytes), list_of(bytes), entry => seen.push(u8(entry.header)), each(1, 2, 5))
  expect seen == [u8(0)] + headers.sorted()
}

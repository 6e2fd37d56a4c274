import ./encoding { Encoding }
import ./samples { encode }

test "a field holds a location as long as the old one, and not a character more" {
  encoding = each(Encoding.all)
  field = Match {
    offset: 0,
    size: encode("/opt/app", encoding).size,
    spelling: Spelling { encoding },
  }

  expect longest_for(field) == 8
  expect fits(field, Location(each("/a", "/srv/app")))
  expect not fits(field, Location("/srv/app2"))
}

test "without escapes, the size needed is that of the encoded text" (
  name: Text,
  encoding: Encoding,
) {
  path = "/é😀" + name.replace("/", "-")
  expect bytes_needed(Spelling { encoding }, Location(path)) == encode(path, encoding).size
}

test "escapes are paid for" {
  url = Spelling { escape: :percent, slash_units: 3 }
  expect bytes_needed(url, Location("/a b/é")) == "%2Fa%20b%2F%C3%A9".size
  expect bytes_needed(Spelling { ..url, slash_units: 5 }, Location("/a b")) == "%252Fa%2520b".size

  field = Match { offset: 0, size: "%2Fopt%2Fapp".size, spelling: url }
  expect longest_for(field) == 6
  expect fits(field, Location(each("/a/b/c", "/srv/app")))
  expect not fits(field, Location("/a/b/cd"))
}

test "a character that has to be escaped is paid for in each kind of escape and encoding" {
  encoding = each(Encoding.all)
  (escape, slash_units, written) = each(
    (Escape.backslash, 2, `\/a\u0001\/b`),
    (Escape.percent, 1, "/a%01/b"),
    (Escape.entity, 5, "&#47;a&#001;&#47;b"),
  )
  expect bytes_needed(Spelling { encoding, escape, slash_units }, Location("/a\u{1}/b"))
    == encode(written, encoding).size
}

test "a name that isn't UTF-8 takes a unit for each byte" {
  expect bytes_needed(Spelling { encoding: :utf16le }, Location(['/', 0xe9, 0xe9])) == 6
}

// What a file, a link or a zip's member is called.

pub data Name {
  path: List<u8>,  // on disk, relative to the surveyed folder
  // From the outermost in. They're shared, since a zip with a long name may have many members.
  members: List<Frozen<List<u8>>> = [],
  is_signed: Bool = false,  // whether any zip that it's in is
}

pub fn Name.member(self, take inner: List<u8>, is_signed: Bool = false) -> Name {
  Name { path: @path, members: @members + [Frozen.of(inner)], is_signed: @is_signed or is_signed }
}

pub fn Name.is_member(self) -> Bool { not @members.is_empty() }

// What it would be called as a plain file.
pub fn Name.own(self) -> [u8] {
  if @members.is_empty() { @path } else { @members[@members.size - 1].value }
}

pub fn Name.parts(self) -> List<List<u8>> { [@path] + @members.map(inner => inner.value) }

pub fn Name.joined(self) -> List<u8> {
  var whole = copy @path
  for inner in @members {
    whole.extend("!/")
    whole.extend(inner.value)
  }

  whole
}

test "a member is named after each zip that it's in" {
  name = Name { path: "a/shop.war".bytes }.member("lib/core.jar".bytes).member("site.xml".bytes)
  expect name.joined() == "a/shop.war!/lib/core.jar!/site.xml".bytes
  expect name.own() == "site.xml".bytes
}

import io
import system { FakeDisk }
import ./encoding { Encoding }
import ./sample_moves { sample_move, survey_app, survey_bytes }
import ./samples { encode }
import ./zip_samples { Form, Item, deflated, each_form, launcher, stored, zip_of }

with Fs, Disk, FileInfo, FileControl = FakeDisk.new()

fn survey_of(name: Str, bytes: [u8], opens_zips: Bool = true) -> Survey {
  io.remove_tree("app")
  Fs.write_file("app/{name}", bytes)
  survey_app(sample_move(), opens_zips)
}

fn shown(name: Name) -> Text { name.joined().utf8_lossy() }

fn lines_of(survey: Survey) -> List<Text> {
  survey.entries.flat_map(
    entry => entry.findings.map(
      finding => "{finding.grade} {shown(entry.name)} {finding.found.offset}"
    )
  )
    + survey.unclear.flat_map(
      file => file.places.map(unclear => "unclear {shown(file.name)} {unclear.place.offset}")
    )
    + survey.gaps.map(gap => "{shown(gap.name)}: {gap.reason}")
}

const setting = "home=/opt/app\n"

test "members are searched in every form of zip, whatever it's called" {
  items = [
    deflated("etc/", ""),
    deflated("etc/a", setting),
    stored("etc/a", "\0/opt/app\0/opt/apple"),
  ]
  survey = survey_of("z", zip_of(items, each_form()))
  expect lines_of(survey) == ["text z!/etc/a 5", "blocked z!/etc/a 1", "unclear z!/etc/a 10"]
  expect (survey.files, survey.zips, survey.members) == (1, 1, 2)
}

table Fragment | written: Str {
  home         | "/opt/app"
  escaped      | `\/opt\/app`
  letter       | "x"
  word         | " old"
  newline      | "\n"
  zero         | "\0"
  script       | "#!"
  compressed   | "BZh"
}

fn expect_same_as_plain(name: Str, bytes: [u8]) {
  plain = survey_of(name, bytes, opens_zips: false)
  for item in [stored(name, bytes), deflated(name, bytes)] {
    zipped = survey_of("logs/a.jar", zip_of([item]))
    expect zipped.entries.map(entry => entry.findings) == plain.entries.map(entry => entry.findings)
    expect zipped.unclear.map(file => file.places) == plain.unclear.map(file => file.places)
    expect zipped.gaps.map(gap => gap.reason) == plain.gaps.map(gap => gap.reason)
  }
}

test "a member gets just what it would as a plain file" (
  fragments: List<Fragment>,
  encoding: Encoding,
) {
  text = fragments.map(fragment => fragment.written).join("")
  for name in ["a", "a.log", "a.out", "logs/a.out"] {
    expect_same_as_plain(name, encode(text, encoding))
  }
}

test "so does one that's too large to hold, even if it's only binary at its end" {
  line = "/opt/apple /opt/app" + "\n".repeat(65_517)
  expect_same_as_plain("a", "\n".repeat(65_521) + line.repeat(20) + each("", "\0"))
}

test "a member that can't be unpacked is a gap, and its data is the zip's own" {
  sound = stored("a.log", setting)
  (item, reason) = each(
    (Item { ..sound, flags: 1 }, "it's encrypted"),
    (Item { ..sound, method: 12 }, "it's compressed by a method other than deflate"),
    (Item { ..sound, method: 8 }, "its compressed data is damaged"),
    (Item { ..sound, size: 13 }, "it unpacks to the wrong size"),
    (Item { ..sound, checksum: 0 }, "its checksum is wrong"),
  )
  survey = survey_of("z", zip_of([item, deflated("b", setting)]))
  expect lines_of(survey) == ["text z!/b 5", "blocked z 40", "z!/a.log: {reason}"]
  expect survey.members == 2
}

test "a launch script, a name and a comment are searched as binary" {
  form = Form { prefix: "#!/opt/app/sh\n", comment: "/opt/apple" }
  expect lines_of(survey_of("z", zip_of([stored("/opt/app/a", "")], form)))
    == ["blocked z 2", "blocked z 44", "blocked z 100", "unclear z 132"]
}

test "a folder entry is passed over unless it holds data" {
  folder = stored("a/", "")
  for item in [
    folder,
    Item { ..folder, flags: 1, packed: [1; 12] },
    Item { ..folder, method: 12 },
  ] {
    survey = survey_of("z", zip_of([item]))
    expect lines_of(survey) == [] and survey.members == 0
  }

  full = deflated("a/", setting)
  expect lines_of(survey_of("z", zip_of([full, Item { ..full, size: 0 }])))
    == ["text z!/a/ 5", "z!/a/: it unpacks to the wrong size"]
}

test "what isn't opened is answered as it is without the option" {
  jar = zip_of([stored("a", setting)])
  (name, bytes) = each(
    ("a.log.zip", jar),
    ("a.log", concat([launcher, jar])),
    ("z", jar + jar),
    ("z", jar + [0]),
    ("z", copy jar[..jar.size - 1]),
    ("z", concat([launcher, "\0", jar])),
    ("a.log", concat(["MZ\0\0", jar])),
    ("z", concat(["MZ\0\0", jar, "\0"])),
    ("z", concat([[0x1f, 0x8b], jar])),
    ("z", concat(["PK\u{7}\u{8}", jar])),
  )
  expect survey_of(name, bytes) == Survey { ..survey_of(name, bytes, false), opens_zips: true }
}

test "a zip whose first bytes don't look compressed is still a gap if it can't be opened" {
  jar = zip_of([deflated("a", setting)])
  bytes = each(concat(["X", jar[1..]]), zip_of([]) + jar)
  expect lines_of(survey_of("z", bytes)) == ["z: it's a zip that can't be opened"]
}

test "a zip behind a program is a gap, and what shows in its bytes is listed as before" {
  form = Form { ..each_form(), prefix: each("MZ\0\0/opt/app\0", "text /opt/app\n") }
  bytes = zip_of([stored("a", "/opt/apple"), deflated("b", setting)], form)
  survey = survey_of("z", bytes)
  expect lines_of(survey)
    == lines_of(survey_of("z", bytes, false)) + ["z: it's a zip that can't be opened"]
  expect (survey.zips, survey.members) == (0, 0)
  expect lines_of(survey_of("z", zip_of([deflated("a.exe", bytes)]))).last()
    == "z!/a.exe: it's a zip that can't be opened"
}

test "whatever comes before a zip, its member is found or something is a gap" (prefix: List<u8>) {
  survey = survey_of("z", prefix + zip_of([deflated("a", setting)]))
  expect lines_of(survey).has("text z!/a 5") or not survey.gaps.is_empty()
}

test "whichever byte is damaged, a member's field is found or something is a gap" {
  set_time_limit(120s)
  form =
    each(Form {}, Form { prefix: launcher, sizes: :after, is_zip64: true, is_list_reversed: true })
  bytes = zip_of([deflated("a.", "\0/opt/app\0"), deflated("b.", "\0/opt/app\0")], form)
  for at in 0..bytes.size {
    for value in [0, 0xff, bytes[at] ^ 1, bytes[at] ^ 8] {
      var damaged = copy bytes
      damaged[at] = value
      survey = survey_of("z", damaged)
      expect survey.count(:blocked) == 2 or not survey.gaps.is_empty()
    }
  }
}

test "whichever call fails, a member is either searched or covered by a gap" {
  Fs.write_file("app/z", zip_of([deflated("a", setting), stored("b", setting)]))
  Fs.failing_calls = [each(0..60)]
  survey = survey_app(sample_move(), true) catch io.Error(_) { return }

  expect survey.count(:text) == 2 or not survey.gaps.is_empty()
}

test "a member that's a zip is opened too, unless it has a log's name" {
  inner = zip_of([deflated("a", setting)], Form { ..each_form(), comment: "/opt/apple" })
  survey = survey_of("z", zip_of([stored("b", inner), deflated("c", inner)]))
  at = inner.size - 10
  expect lines_of(survey)
    == ["text z!/b!/a 5", "text z!/c!/a 5", "unclear z!/b {at}", "unclear z!/c {at}"]
  expect (survey.zips, survey.members) == (3, 4)
  expect_same_as_plain("b.log.zip", inner)
}

test "a damaged zip inside another is answered as a plain file is" {
  jar = zip_of([stored("a", setting)])
  var overlapping = zip_of([stored("a", setting), stored("a", setting)])
  overlapping[overlapping.size - 27] = 0
  expect_same_as_plain("b", each(jar + jar, overlapping))
}

test "a zip inside four others is searched only by its bytes" {
  var bytes = zip_of([stored("a", setting)], Form { prefix: each("", "#!") })
  at = try bytes.find_bytes("/opt/app")
  for _ in 0..3 { bytes = zip_of([deflated("z", bytes)]) }
  expect lines_of(survey_of("z", bytes)) == ["text z!/z!/z!/z!/a 5"]
  expect lines_of(survey_of("z", zip_of([deflated("z", bytes)])))
    == ["blocked z!/z!/z!/z!/z {at}", "z!/z!/z!/z!/z: it's a zip inside four others"]
}

fn lines_within(take allowance: Allowance, items: [Item]) -> List<Text> {
  lines_of(survey_bytes("z", zip_of(items), sample_move(), allowance))
}

test "only a zip inside another can be too large" {
  inner = zip_of([stored("a", setting)])
  items = [deflated("b", inner), deflated("c", setting + " ".repeat(999))]
  expect lines_within(Allowance { max_inner_zip: inner.size }, items)
    == ["text z!/b!/a 5", "text z!/c 5"]
  expect lines_within(Allowance { max_inner_zip: inner.size - 1 }, items)
    == ["blocked z!/b 36", "text z!/c 5", "z!/b: it's a zip of over 512 MiB inside another"]
}

test "what's unpacked counts at every depth, and a later member that fits is searched" {
  inner = zip_of([deflated("a", setting)])
  items = [stored("b", inner), deflated("c", "/opt/app")]
  too_much = "one file is unpacked to 4 GiB at most"
  (extra, lines) = each(
    (22, ["text z!/b!/a 5", "text z!/c 0"]),
    (21, ["text z!/b!/a 5", "z!/c: {too_much}"]),
    (13, ["text z!/c 0", "z!/b!/a: {too_much}"]),
  )
  expect lines_within(Allowance { left_to_unpack: inner.size + extra }, items) == lines
}

test "a member with a false size doesn't crowd out the others" {
  items = [Item { ..deflated("a", "x"), size: 100 }, deflated("b", setting)]
  expect lines_within(Allowance { left_to_unpack: 100 }, items)
    == ["text z!/b 5", "z!/a: it unpacks to the wrong size"]
}

test "a zip is signed by an .SF file directly in META-INF" {
  (name, is_signed) = each(
    ("META-INF/SHOP.SF", true),
    ("META-INF/old/SHOP.SF", false),
    ("lib/META-INF/SHOP.SF", false),
    ("META-INF/SHOP.SF/", false),
    ("META-INF/SHOP.RSA", false),
    ("SHOP.SF", false),
  )
  survey = survey_of("z", zip_of([deflated("a", setting), stored(name, "")]))
  expect survey.entries.map(entry => entry.name.is_signed) == [is_signed]
}

test "a signature marks what's inside its zip at any depth, and nothing else" {
  (signature, text) = (stored("META-INF/A.SF", ""), deflated("a", setting))
  signed = zip_of([signature, stored("c", zip_of([text]))], Form { comment: "/opt/app" })
  survey = survey_of("z", zip_of([stored("b", signed), text]))
  expect survey.entries.map(entry => (shown(entry.name), entry.name.is_signed))
    == [("z!/b!/c!/a", true), ("z!/b", false), ("z!/a", false)]
}

test "a zip's first part is a gap without the option too, however it's marked or cut" {
  bytes = concat([each("", "PK\u{7}\u{8}", "PK00"), zip_of([deflated("a", setting)])])
  expect lines_of(survey_of("z", bytes[..each(40, bytes.size)], opens_zips: false))
    == ["z: it's compressed, so unpack it and survey that"]
}

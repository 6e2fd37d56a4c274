import file_details
import system { FakeDisk }
import ./lookalikes
import ./matching { Targets }

with Fs, Disk, FileInfo, FileControl = FakeDisk.new()

test "the typed name is the one that a shell's cd would give, if that's the same folder" {
  for top in ["/data/app", "/opt", "/data"] { Fs.write_file("{top}/bin/run", "") }
  file_details.make_symlink("/data/app", "/opt/app")

  steps = List.filled_by(each(1..=4), _ => each("..", ".", "app", "bin"))
  var names: List<Str> = ["opt", "app", "bin"]
  for name in steps {
    if name == ".." { _ = names.pop() } else if name != "." { names.push(name) }
  }

  wanted: Location? = if names == ["opt", "app"] { Location("/opt/app") } else { none }
  expect as_typed("/data/app", steps.join("/"), "/opt/app/bin") == wanted
  expect as_typed("/data/app", "/opt/app/bin/{steps.join("/")}", none) == wanted
}

test "the search is told of a real neighbor exactly if it would otherwise be blamed" {
  byte = u8(each(1..0x80))
  if byte == '/' { return }

  neighbor = "/opt/app{Char(byte)}{each("old", "é")}"
  Fs.write_file(neighbor, "")
  app = Location("/opt/app")
  is_blamed = ["=", "@"].any(lead => {
    Targets { locations: [app] }.match_at("{lead}{neighbor}", 1) is not none
  })

  nearby = neighbors_of(app)
  expect nearby == [Neighbor { path: Location(neighbor), beside: app }]
  expect lookalikes.among(nearby) == if is_blamed { [Location(neighbor)] } else { [] }
}

test "a location isn't its own neighbor, and nor is another name beside it" {
  for name in ["app", "ap", "my-app"] { Fs.write_file("/opt/{name}", "") }
  expect neighbors_of(Location("/opt/app")).is_empty()
}

test "the new location's real path may be the root, and what can't be entered is taken as written" {
  Fs.write_file("/mnt/closed/file", "")
  file_details.make_symlink("/", "/mnt/top")
  file_details.make_symlink("/", "/mnt/closed/top")
  file_details.chmod("/mnt/closed", 0)
  expect real_path_of(Location("/mnt/top")).is_empty()
  expect real_path_of(Location("/mnt/top/mnt/closed/top/app")) == "/mnt/closed/top/app".bytes
}

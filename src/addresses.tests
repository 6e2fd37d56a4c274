import file_details
import system { FakeDisk }

with Fs, Disk, FileInfo, FileControl = FakeDisk.new()

test "the typed name is the one that a shell's cd would give, if that's the same folder" {
  for top in ["/data/app", "/opt", "/data"] { Fs.write_file("{top}/bin/run", "") }
  file_details.make_symlink("/data/app", "/opt/app")

  steps = List.filled_by(each(1..=4), _ => each("..", ".", "app", "bin"))
  var names: List<Str> = ["opt", "app", "bin"]
  for name in steps {
    if name == ".." { _ = names.pop() } else if name != "." { names.push(name) }
  }

  wanted: Location? = if names == ["opt", "app"] { Location("/opt/app") } else { none }
  expect as_typed("/data/app", steps.join("/"), "/opt/app/bin") == wanted
  expect as_typed("/data/app", "/opt/app/bin/{steps.join("/")}", none) == wanted
}

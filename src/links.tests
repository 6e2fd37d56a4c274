import ./sample_moves { sample_move }

// The link is in /opt/app/bin.
fn judge(target: Str, new: Str) -> Breakage? {
  breakage(target, "bin", sample_move(new, aliases: ["/u01", "/opt/app/current"]))
}

test "an absolute target is found, however it's written" {
  expect judge(each("/opt/app", "/opt/app/", "/opt/app/lib/..", "/opt/app/../x"), "/srv/new")
    == :names_old_location(8)
  expect judge("/u01/lib", "/srv/new") == :names_old_location(4)
  expect judge("//opt/./app/lib", "/srv/new") == :names_old_location(11)
  expect judge("/opt/app/current/lib", "/srv/new") == :names_old_location(16)
}

test "a link to a neighbor isn't blamed" {
  target =
    each("/opt/app2", "/opt/app old/x", "/opt/app:1", "/opt/app.", "/mnt/opt/app", "/opt", "/")
  expect judge(target, "/srv/new") is none
}

test "a relative link that stays inside moves with the folder" {
  expect judge(each("run.sh", "../lib", "..", ".", "opt/app", "../current/lib"), "/srv/new") is none
}

test "a relative link that comes back in has memorized the folder's name" {
  expect judge("../../app/lib", "/srv/new") == :names_old_location(9)
  expect judge("../../app/lib", "/srv/app") is none
  expect judge("../../../../../opt/app/lib", "/srv/app") == :names_old_location(22)
}

test "a relative link to the outside breaks, unless the folder keeps its parent" {
  expect judge("../../java/bin", "/srv/app") == :leads_out(14)
  expect judge("../../java/bin", "/opt/new") is none
}

test "a relative link that comes back in and leaves again breaks too" {
  expect judge("../../app/../java", "/srv/app") == :leads_out(17)
  expect judge("../../app/../app/lib", "/srv/app") is none
}

// After the move there's no /srv/java to go through.
test "a relative link breaks if it passes through a folder that stays behind" {
  expect judge("../../java/../app/lib", "/srv/app") == :leads_out(21)
  expect judge("../../app2/../app/lib", "/srv/app") == :leads_out(21)
  expect judge("../../java/../../usr", "/srv/app") == :leads_out(20)
  expect judge("../../java/../../usr", "/opt/new") is none
}

// Follows a target's names from a folder. It shares no code with `resolve`.
fn follow(folder: [Str], names: [Str]) -> List<Text> {
  var path = folder.map(name => "{name}")
  for name in names {
    if name == ".." { _ = path.pop() } else if name != "." { path.push(name) }
  }

  path
}

const link_names: List<Text> = ["..", ".", "app", "opt", "srv", "lib"]

// Returns every list of this many names.
fn name_lists(size: Int) -> List<List<Text>> {
  if size == 0 { return [[]] }
  name_lists(size - 1).flat_map(start => link_names.map(name => start + [name]))
}

// The folder is at /opt/app, so this is where a path's file is once the folder is at `new`.
fn after_move(path: [Text], new: [Str]) -> List<Text> {
  if path.starts_with(["opt", "app"]) { follow(new, []) + path[2..] } else { copy path }
}

test "a link that isn't listed passes only through folders that are there after the move" {
  new = each("/srv/app", "/opt/new", "/app", "/srv/x/app", "/srv/opt/app")
  new_names = new[1..].split('/').list()
  for names in name_lists(each(1..=5)) {
    (target, parts) = (names.join("/"), names.map(name => name[..]))
    if judge(target, new) is not none { continue }
    for end in 1..=parts.size {
      before = follow(["opt", "app", "bin"], parts[..end])
      after = follow(new_names + ["bin"], parts[..end])
      is_there = after == after_move(before, new_names) or follow(new_names, []).starts_with(after)
      expect (target, is_there) == (target, true)
    }
  }
}

test "a link that isn't listed leads to the same thing after the move" {
  (new, is_absolute) = (each("/srv/app", "/opt/new", "/app", "/srv/x/app"), each(false, true))
  new_names = new[1..].split('/').list()
  for names in name_lists(each(1..=5)) {
    parts = names.map(name => name[..])
    before = follow(if is_absolute { [] } else { ["opt", "app", "bin"] }, parts)
    after = follow(if is_absolute { [] } else { new_names + ["bin"] }, parts)
    wanted = after_move(before, new_names)
    target = "{if is_absolute { "/" } else { "" }}{names.join("/")}"
    if after != wanted { expect (target, judge(target, new)) != (target, none) }
  }
}

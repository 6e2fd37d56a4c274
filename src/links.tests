import ./matching { Targets }

// The link is in /opt/app/bin.
fn judge(target: Str, new: Str) -> Breakage? {
  targets = Targets {
    locations: [Location("/opt/app"), Location("/u01"), Location("/opt/app/current")],
  }

  breakage(target, "bin", Move { home: Location("/opt/app"), new: Location(new), targets })
}

test "an absolute target is found, however it's written" {
  expect judge(each("/opt/app", "/opt/app/", "/opt/app/lib/..", "/opt/app/../x"), "/srv/new")
    == :names_old_location(8)
  expect judge("/u01/lib", "/srv/new") == :names_old_location(4)
  expect judge("//opt/./app/lib", "/srv/new") == :names_old_location(11)
  expect judge("/opt/app/current/lib", "/srv/new") == :names_old_location(16)
}

test "a link to a neighbor isn't blamed" {
  target =
    each("/opt/app2", "/opt/app old/x", "/opt/app:1", "/opt/app.", "/mnt/opt/app", "/opt", "/")
  expect judge(target, "/srv/new") is none
}

test "a relative link that stays inside moves with the folder" {
  expect judge(each("run.sh", "../lib", "..", ".", "opt/app", "../current/lib"), "/srv/new") is none
}

test "a relative link that comes back in has memorized the folder's name" {
  expect judge("../../app/lib", "/srv/new") == :names_old_location(9)
  expect judge("../../app/lib", "/srv/app") is none
  expect judge("../../../../../opt/app/lib", "/srv/app") == :names_old_location(22)
}

test "a relative link to the outside breaks, unless the folder keeps its parent" {
  expect judge("../../java/bin", "/srv/app") == :leads_out(14)
  expect judge("../../java/bin", "/opt/new") is none
}

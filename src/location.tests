test "a location has one form, however it was typed" {
  typed = each("/opt/app", "/opt/app/", "//opt//app", "/opt/./app/.")
  expect Location(typed).bytes == "/opt/app".bytes
}

test "a path that doesn't name one folder is refused" {
  expect Location(each("", "opt/app", "~/app")) fails Problem.relative
  expect Location("/opt/../app") fails Problem.climbs
  expect Location(each("/", "//.")) fails Problem.root
}

test "a name needn't be UTF-8" { expect Location(['/', 0xe9]).bytes == ['/', 0xe9] }

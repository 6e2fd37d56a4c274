const real: List<Text> = [
  "/opt/app2", "/opt/app.old", "/opt/app old", "/opt/app%41", "/opt/app/v12",
]

fn is_neighbor(after: Str) -> Bool {
  Neighbors(real.map(path => Location(path))).has_one("/opt/app", after)
}

test "a real neighbor is recognized if its path ends at a boundary" {
  expect is_neighbor(each("2", ".old", " old", "%41") + each("", "/lib", "\0", ":/usr", " x", "\n"))
}

test "a real neighbor is recognized when its name is escaped" {
  expect is_neighbor(each("%20old/lib", `\ old`, `\.old/`, `\\.old/`, "&#50;"))
}

test "a name that goes on, or that isn't on this machine, is no real neighbor" {
  expect not is_neighbor(
    each("", "/", "3/lib", ".ol", "2nd", "2.bak", "2-x", "2é", "2%41", `2\\.x`, `2\ old`)
  )
}

test "an @ may end a neighbor's path" { expect is_neighbor("2@x") }

test "what's inside a location isn't its neighbor, though it's another alias's" {
  expect not is_neighbor("/v12")
}

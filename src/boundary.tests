test "a path ends at a slash, a delimiter or the end of the text" {
  after = each(
    "",
    "/bin",
    "\n",
    "\0",
    `" x`,
    ":/usr",
    ";",
    ",x",
    ")",
    "}",
    "</dir>",
    " && make",
    " /srv",
    " -name x",
    "?q=1",
  )
  expect judge_end(after, none) == :sure
}

test "a longer name is a neighbor" {
  after = each("2", "le/bin", "-old", "_v2", ".bak", "..old", "./bin", "~", "+", "é", "中")
  expect judge_end(after, none) == :other_path
}

test "an end that could be read both ways is doubtful" {
  after =
    each(" old/bin", " (2)", " - Copy", ".", ". Then", "...\n", "$SUFFIX", "%s", "*", "’", "@tmp")
  expect judge_end(after, none) == :doubtful
}

test "an @ ends a path that an @ began" { expect judge_end("@/srv@", '@') == :sure }

test "a byte that isn't UTF-8 is a letter in text, and anything in a binary file" {
  expect judge_end([0xe9, '/'], none) == :doubtful_if_binary
  expect judge_start([0, 0xfa, 'U']) == :sure_if_binary
  expect judge_start(['/', 0xe9]) == :doubtful_if_binary
}

test "a path starts after a delimiter, an option or a URL's scheme" {
  before = each(
    "",
    "HOME=",
    "/usr/bin:",
    "cd ",
    "\0",
    "cc -L",
    "-isystem",
    "$\{HOME:-",
    "file://",
    "file:",
    "file://localhost",
    "#!",
    "s@",
    "\n+",
    "‘",
    "\u{feff}",
  )
  expect judge_start(before) == :sure
}

test "a byte-order mark is punctuation, except that an option after one always begins a word" {
  expect judge_start(concat([each(concat(["/x"]), [0xe9]), "\u{feff}", each("-L", "+-L")])) == :sure
  expect judge_start("/x\u{feff}") == :other_path
  expect judge_start(each("\u{feff}+", "‘-L")) == :doubtful_if_binary
  expect judge_end("\u{feff}", none) == :doubtful
}

test "the tail of a longer path isn't the location" {
  expect judge_start(each("/mnt/backup", "x=/mnt/x-L", `/mnt\`, "http://example.com"))
    == :other_path
  expect judge_start(each("cd backup", " .", " ~")) == :doubtful_if_binary
}

test "a start that could be read both ways is doubtful" {
  before =
    each("$DESTDIR", "$\{ROOT}", "$(ROOT)", "%s", "../..", "sed s/", "/mnt/", "http:/", "x=/mnt/-L")
  expect judge_start(before) == :doubtful
}

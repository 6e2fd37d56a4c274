// Writes the work list for a person to read.
import ./findings { Entry, Finding, Grade, Survey }
import ./move { Move }
import ./room

pub fn write<E>(survey: Survey, move: Move, add: fn([u8]) fails E) {
  for location in move.targets.locations { add("Old location: {printable(location.bytes)}\n") }
  add("New location: {printable(move.new.bytes)} ({move.new.bytes.size} bytes)\n")
  for path in move.harmless.paths { add("Taken as harmless: {printable(path)}\n") }
  files = survey.files.with_noun("file", "files")
  add(
    "Searched {files} ({survey.bytes.with_commas()} bytes) and {survey.links.with_noun("link", "links")}.\n"
  )

  if survey.opens_zips {
    add("Opened {survey.zips.with_noun("zip")} with {survey.members.with_noun("member")}.\n")
  }

  for grade in Grade.all {
    count = survey.count(grade)
    if count == 0 { continue }
    add("\n{heading(grade)} ({count})\n")
    for entry in survey.entries { write_entry(entry, grade, move, add) }
  }

  write_unclear(survey, add)
  if not survey.gaps.is_empty() { add("\nNOT SEARCHED ({survey.gaps.size})\n") }
  for gap in survey.gaps { add("  {printable(gap.name.joined())}: {gap.reason}\n") }

  add("\nLongest new location: {limit_text(survey)}\nVerdict: {verdict_text(survey)}\n")
}

table heading(grade: Grade) -> Str {
  :blocked      => "BLOCKED: binary fields too small for the new location"
  :binary       => "HARD: binary fields to patch without changing their size"
  :text         => "EASY: text to edit"
  :outward_link => "EASY: relative links that lead out of the folder, and would break"
  :link         => "EASY: links to point at the new location"
  :log          => "HARMLESS: mentions in logs"
}

fn write_entry<E>(entry: Entry, grade: Grade, move: Move, add: fn([u8]) fails E) {
  if not entry.findings.any(finding => finding.grade == grade) { return }
  mark = if entry.name.is_signed and grade is not :log { " (signed, so sign it again)" } else { "" }
  add("  {printable(entry.name.joined())}{mark}\n")
  if grade is :log { return add("    {log_summary(entry.findings)}\n") }
  for finding in entry.findings {
    if finding.grade == grade { add("    {finding_line(finding, move)}\n") }
  }
}

fn finding_line(finding: Finding, move: Move) -> Text {
  found = finding.found
  var notes: List<Text> = ["byte {found.offset}"]
  if found.spelling.encoding is not :narrow { notes.push(found.spelling.encoding.title) }
  if found.spelling.escape is some(escape) { notes.push(escape.title) }
  if finding.grade.is_field {
    notes.push("room {found.size}, needs {room.bytes_needed(found.spelling, move.new)}")
  }

  if found.certainty.is_doubtful { notes.push("doubtful") }
  "{notes.join(", ")}: {printable(finding.excerpt)}"
}

fn write_unclear<E>(survey: Survey, add: fn([u8]) fails E) {
  if survey.unclear.is_empty() { return }
  add("\nUNCLEAR: may be this folder or another path ({survey.count_unclear()})\n")
  for file in survey.unclear {
    add("  {printable(file.name.joined())}\n")
    for unclear in file.places {
      add("    byte {unclear.place.offset}: {printable(unclear.excerpt)}\n")
    }
  }
}

const offsets_shown_for_log = 5

fn log_summary(mentions: [Finding]) -> Text {
  shown = mentions.first_items(offsets_shown_for_log).map(finding => "{finding.found.offset}")
  more = mentions.size - shown.size
  "byte {shown.join(", ")}" + if more > 0 { " and {more.with_commas()} more" } else { "" }
}

fn limit_text(survey: Survey) -> Text {
  limit = survey.limit() else return "no binary field was found to limit it."
  var text =
    "{limit.length} bytes, set by {printable(limit.name.joined())} at byte {limit.field.offset}."
  if limit.field.certainty.is_doubtful {
    text.add("\n  That finding is doubtful, so check it first.")
  }

  if limit.field.spelling.slash_units > 1 {
    text.add(
      "\n  That field escapes its slashes, so a longer location with few of them may fit too."
    )
  }

  text
}

fn verdict_text(survey: Survey) -> Text {
  changes = Grade.all
    .sum(grade => if grade.is_work { survey.count(grade) } else { 0 })
    .with_noun("change", "changes")
  unclear = survey.count_unclear()
  to_check = "there {if unclear == 1 { "is" } else { "are" }} {unclear.with_noun("place", "places")} to check"
  match survey.verdict() {
    :free => "it can move as it is."
    :needs_work => "it can move after {changes}."
    :blocked => {
      fields = survey.count(:blocked).with_noun("binary field", "binary fields")
      also = if unclear > 0 { " Also, {to_check}." } else { "" }
      "it can't move there. The new location is too long for {fields}.{also}"
    }
    :incomplete => {
      var reasons = List<Text>()
      if not survey.gaps.is_empty() { reasons.push("not everything was searched") }
      if unclear > 0 { reasons.push(to_check) }
      "unknown, since {reasons.join(" and ")}. The rest needs {changes}."
    }
  }
}

// Names and contents are other people's, so they mustn't be able to add a line or drive a terminal.
pub fn printable(bytes: [u8]) -> Text {
  var text = "", at = 0
  while at < bytes.size {
    if bytes.decode_char(at) is some((char, size)) and not char.is_unsafe_to_print() {
      text.push_char(char)
      at += size
    } else {
      text.add("\\x{Int(bytes[at]).hex(2)}")
      at += 1
    }
  }

  text
}

expect printable(concat(["é\n\u{1b}[2J", [0xe9]])) == `é\x0a\x1b[2J\xe9`

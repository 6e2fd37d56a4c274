// Writes the survey as JSON Lines: an object for each finding, unclear place and gap, then a
// summary.
import codec
import json { Json }
import ./findings { Entry, Finding, Survey, Unclear }
import ./move { Move }
import ./names { Name }
import ./room

type Line =
  | finding(FindingLine)
  | unclear(UnclearLine)
  | not_searched(GapLine)
  | summary(SummaryLine)

Line is Json { tag = :member("type") }

data FindingLine {
  path: Text,
  path_hex: Text?,
  inside: List<Text>?,
  signed: Bool?,
  offset: Int,
  size: Int,
  grade: Text,
  encoding: Text,
  escape: Text?,
  needs: Int?,
  doubtful: Bool,
  excerpt: Text?,
}

data UnclearLine {
  path: Text,
  path_hex: Text?,
  inside: List<Text>?,
  signed: Bool?,
  offset: Int,
  size: Int,
  excerpt: Text,
}

data GapLine { path: Text, path_hex: Text?, inside: List<Text>?, signed: Bool?, reason: Text }

data SummaryLine {
  verdict: Text,
  longest_new_location: Int?,
  old_locations: List<Text>,
  new_location: Text,
  harmless: List<Text>?,
  files: Int,
  links: Int,
  bytes: Int,
  zips: Int?,
  members: Int?,
}

pub fn write<E>(survey: Survey, move: Move, add: fn([u8]) fails E) {
  for entry in survey.entries {
    for finding in entry.findings { add(encode(:finding(finding_line(entry, finding, move)))) }
  }

  for file in survey.unclear {
    for unclear in file.places { add(encode(:unclear(unclear_line(file.name, unclear)))) }
  }

  for gap in survey.gaps {
    line = GapLine {
      path: gap.name.joined().utf8_lossy(),
      path_hex: exact_name(gap.name),
      inside: inside(gap.name),
      signed: signed(gap.name),
      reason: gap.reason,
    }

    add(encode(:not_searched(line)))
  }

  add(encode(:summary(summary_line(survey, move))))
}

fn encode(line: Line) -> Text { json.encode(line) + "\n" }

// JSON can't hold a name that isn't UTF-8, so such a name is given in hex as well.
fn exact_name(name: Name) -> Text? {
  path = name.joined()
  if path.utf8() is none { codec.hex(path) } else { none }
}

fn inside(name: Name) -> List<Text>? {
  if name.is_member() { name.parts().map(part => part.utf8_lossy()) } else { none }
}

fn signed(name: Name) -> Bool? {
  if name.is_member() { name.is_signed } else { none }
}

fn finding_line(entry: Entry, finding: Finding, move: Move) -> FindingLine {
  found = finding.found
  FindingLine {
    path: entry.name.joined().utf8_lossy(),
    path_hex: exact_name(entry.name),
    inside: inside(entry.name),
    signed: signed(entry.name),
    offset: found.offset,
    size: found.size,
    grade: finding.grade.name,
    encoding: found.spelling.encoding.name,
    escape: found.spelling.escape?.name,
    needs: if finding.grade.is_field { room.bytes_needed(found.spelling, move.new) } else { none },
    doubtful: found.certainty.is_doubtful,
    excerpt: if finding.excerpt.is_empty() { none } else { finding.excerpt.utf8_lossy() },
  }
}

fn unclear_line(name: Name, unclear: Unclear) -> UnclearLine {
  UnclearLine {
    path: name.joined().utf8_lossy(),
    path_hex: exact_name(name),
    inside: inside(name),
    signed: signed(name),
    offset: unclear.place.offset,
    size: unclear.place.size,
    excerpt: unclear.excerpt.utf8_lossy(),
  }
}

fn summary_line(survey: Survey, move: Move) -> SummaryLine {
  harmless = move.harmless.paths.map(path => path.utf8_lossy())
  SummaryLine {
    verdict: survey.verdict().name,
    longest_new_location: survey.limit()?.length,
    old_locations: move.targets.locations.map(known => known.bytes.utf8_lossy()),
    new_location: move.new.bytes.utf8_lossy(),
    harmless: if harmless.is_empty() { none } else { harmless },
    files: survey.files,
    links: survey.links,
    bytes: survey.bytes,
    zips: if survey.opens_zips { survey.zips } else { none },
    members: if survey.opens_zips { survey.members } else { none },
  }
}

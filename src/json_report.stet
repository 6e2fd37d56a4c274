// Writes the survey as JSON Lines: an object for each finding, unclear place and gap, then a
// summary.
import codec
import format { Flat }
import json { Json }
import ./findings { Finding, Survey, Unclear }
import ./move { Move }
import ./names { Name }
import ./room

type Line =
  | finding(FindingLine)
  | unclear(UnclearLine)
  | not_searched(GapLine)
  | summary(SummaryLine)

Line is Json { tag = :member("type") }

// These begin each line but the summary.
data NameFields {
  path: Text,
  path_hex: Text?,  // JSON can't hold a name that isn't UTF-8, so such a name is in hex as well.
  inside: List<Text>?,
  signed: Bool?,
}

data FindingLine {
  name: Flat<NameFields>,
  offset: Int,
  size: Int,
  grade: Text,
  encoding: Text,
  escape: Text?,
  needs: Int?,
  doubtful: Bool,
  excerpt: Text?,
}

data UnclearLine { name: Flat<NameFields>, offset: Int, size: Int, excerpt: Text }

data GapLine { name: Flat<NameFields>, reason: Text }

data SummaryLine {
  verdict: Text,
  longest_new_location: Int?,
  old_locations: List<Text>,
  new_location: Text,
  harmless: List<Text>?,
  files: Int,
  links: Int,
  bytes: Int,
  zips: Int?,
  members: Int?,
}

pub fn write<E>(survey: Survey, move: Move, add: fn([u8]) fails E) {
  for entry in survey.entries {
    name = name_fields(entry.name)
    for finding in entry.findings { add(encode(:finding(finding_line(name, finding, move)))) }
  }

  for file in survey.unclear {
    name = name_fields(file.name)
    for unclear in file.places { add(encode(:unclear(unclear_line(name, unclear)))) }
  }

  for gap in survey.gaps {
    add(encode(:not_searched(GapLine { name: name_fields(gap.name), reason: gap.reason })))
  }

  add(encode(:summary(summary_line(survey, move))))
}

fn encode(line: Line) -> Text { json.encode(line) + "\n" }

fn name_fields(name: Name) -> Flat<NameFields> {
  path = name.joined()
  Flat(NameFields {
    path: path.utf8_lossy(),
    path_hex: if path.utf8() is none { codec.hex(path) } else { none },
    inside: if name.is_member() { name.parts().map(part => part.utf8_lossy()) } else { none },
    signed: if name.is_member() { name.is_signed } else { none },
  })
}

fn finding_line(name: Flat<NameFields>, finding: Finding, move: Move) -> FindingLine {
  found = finding.found
  FindingLine {
    name,
    offset: found.offset,
    size: found.size,
    grade: finding.grade.name,
    encoding: found.spelling.encoding.name,
    escape: found.spelling.escape?.name,
    needs: if finding.grade.is_field { room.bytes_needed(found.spelling, move.new) } else { none },
    doubtful: found.certainty.is_doubtful,
    excerpt: if finding.excerpt.is_empty() { none } else { finding.excerpt.utf8_lossy() },
  }
}

fn unclear_line(name: Flat<NameFields>, unclear: Unclear) -> UnclearLine {
  UnclearLine {
    name,
    offset: unclear.place.offset,
    size: unclear.place.size,
    excerpt: unclear.excerpt.utf8_lossy(),
  }
}

fn summary_line(survey: Survey, move: Move) -> SummaryLine {
  harmless = move.harmless.paths.map(path => path.utf8_lossy())
  SummaryLine {
    verdict: survey.verdict().name,
    longest_new_location: survey.limit()?.length,
    old_locations: move.targets.locations.map(known => known.bytes.utf8_lossy()),
    new_location: move.new.bytes.utf8_lossy(),
    harmless: if harmless.is_empty() { none } else { harmless },
    files: survey.files,
    links: survey.links,
    bytes: survey.bytes,
    zips: if survey.opens_zips { survey.zips } else { none },
    members: if survey.opens_zips { survey.members } else { none },
  }
}

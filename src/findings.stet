// What a survey found, how hard each thing is to change, and what that adds up to.
import ./contents { Contents }
import ./location { Location }
import ./matching { Match }
import ./names { Name }
import ./places { Place }
import ./room

// In the order of the work list, with the hardest first.
pub table Grade | is_field: Bool | is_work: Bool {
  blocked       | true           | true
  binary        | true           | true
  text          | false          | true
  outward_link  | false          | true
  link          | false          | true
  log           | false          | false
}

// A file is old output if it has a log's name, or is under a path that was given as harmless.
pub fn grade(contents: Contents, is_old_output: Bool, found: Match, new: Location) -> Grade {
  // Whatever a binary file is named, nothing in it is called editable or harmless.
  claim (result is :binary | :blocked) == (contents is :binary)

  // Only text that's old output is called harmless, and never a script.
  claim (result is :log) == (contents is :text(_) and is_old_output)

  // Nobody is told to patch a field with more bytes than it has.
  claim if result is :binary { room.written_size(new.bytes, found.spelling) <= found.size }
  claim if result is :blocked { room.written_size(new.bytes, found.spelling) > found.size }

  match contents {
    :binary => if room.fits(found, new) { :binary } else { :blocked }
    :script => :text
    :text(_) => if is_old_output { :log } else { :text }
  }
}

// Calling a file old output can't excuse a script or a field, or make anything harder.
pub proof fn only_text_is_excused(contents: Contents, found: Match, new: Location) {
  claim if contents is :text(_) {
    grade(contents, false, found, new) is :text and grade(contents, true, found, new) is :log
  } else {
    grade(contents, true, found, new) == grade(contents, false, found, new)
  }
}

// `excerpt` is the text around the match, and is empty for a log.
pub data Finding { grade: Grade, found: Match, excerpt: List<u8> = [] }

// Returns the findings among a file's matches, with no excerpts yet.
pub fn grade_all(
  contents: Contents,
  is_old_output: Bool,
  matches: [Match],
  new: Location,
) -> List<Finding> {
  // No match that counts is dropped or repeated, and none that doesn't count is blamed.
  claim result.map(finding => finding.found) == matches.filter(found => counts_in(contents, found))
  claim every finding in result {
    finding.grade == grade(contents, is_old_output, finding.found, new)
  }

  // Text is only blamed for what it says in its own encoding.
  claim if contents.encoding() is some(own) {
    every finding in result { finding.found.spelling.encoding == own }
  }

  var listed = List<Finding>()
  for found in matches {
    kind = grade(contents, is_old_output, found, new)
    is_in_own_encoding = contents.encoding() == found.spelling.encoding
    if kind.is_field or (found.certainty.counts_in_text and is_in_own_encoding) {
      listed.push(Finding { grade: kind, found })
    }
  }

  listed
}

pub spec fn counts_in(contents: Contents, found: Match) -> Bool {
  contents is :binary
    or (found.certainty is :sure | :doubtful and contents.encoding() == found.spelling.encoding)
}

// A file, a link or a member that has findings.
pub data Entry { name: Name, findings: List<Finding> }

// A place in a binary file that may be an old location or another path. It isn't a finding.
pub data Unclear { place: Place, excerpt: List<u8> }

pub data UnclearFile { name: Name, places: List<Unclear> }

// Something that wasn't searched, or not all of it.
pub data Gap { name: Name, reason: Text }

pub data Survey {
  entries: List<Entry> = [],
  unclear: List<UnclearFile> = [],
  gaps: List<Gap> = [],
  files: Int = 0,
  links: Int = 0,
  bytes: Int = 0,
  opens_zips: Bool = false,
  zips: Int = 0,     // that were opened, at every depth
  members: Int = 0,  // of those, searched or not
}

// Nothing that was listed before is lost.
pub spec fn Survey.keeps(self, before: Survey) -> Bool {
  before.entries.is_prefix_of(@entries)
    and before.unclear.is_prefix_of(@unclear)
    and before.gaps.is_prefix_of(@gaps)
}

pub spec fn Survey.has_new_gap(self, before: Survey, name: Name) -> Bool {
  @gaps.size > before.gaps.size and @gaps.last()?.name == name
}

pub fn Survey.count(self, wanted: Grade) -> Int {
  @entries.sum(entry => entry.findings.count(finding => finding.grade == wanted))
}

pub fn Survey.count_unclear(self) -> Int { @unclear.sum(file => file.places.size) }

pub type Verdict = free | needs_work | blocked | incomplete

pub fn Survey.verdict(self) -> Verdict {
  // The folder is never said to be movable if something is unclear or wasn't searched, or a field
  // is too small.
  claim (result is :free | :needs_work)
    == (@unclear.is_empty() and @gaps.is_empty() and not @has(:blocked))
  claim (result is :blocked) == @has(:blocked)
  claim if result is :free | :needs_work {
    (result is :free) == every entry in @entries {
      every finding in entry.findings { finding.grade is :log }
    }
  }

  if @entries.any(entry => entry.findings.any(finding => finding.grade is :blocked)) {
    return :blocked
  }

  if not @unclear.is_empty() or not @gaps.is_empty() { return :incomplete }
  if @entries.any(entry => entry.findings.any(finding => finding.grade.is_work)) {
    :needs_work
  } else {
    :free
  }
}

spec fn Survey.has(self, wanted: Grade) -> Bool {
  any entry in @entries {
    any finding in entry.findings { finding.grade == wanted }
  }
}

// The longest new location that all the binary fields could hold, and the first field that sets it.
pub data Limit { length: Size, name: Name, field: Match }

// Returns none if there are no binary fields.
pub fn Survey.limit(self) -> Limit? {
  claim every entry in @entries {
    every finding in entry.findings { is_within(result, finding) }
  }

  claim if result is some(limit) {
    limit.length == room.longest_for(limit.field) and @has_field(limit.field)
  }

  var tightest: Limit? = none
  for entry in @entries {
    for finding in entry.findings {
      if not finding.grade.is_field { continue }
      length = room.longest_for(finding.found)
      if tightest is some(limit) and limit.length <= length { continue }
      tightest = Limit { length, name: entry.name, field: finding.found }
    }
  }

  tightest
}

spec fn is_within(limit: Limit?, finding: Finding) -> Bool {
  finding.grade is not :binary | :blocked
    or (limit is some(known) and known.length <= room.longest_for(finding.found))
}

spec fn Survey.has_field(self, field: Match) -> Bool {
  any entry in @entries {
    any finding in entry.findings {
      finding.grade is :binary | :blocked and finding.found == field
    }
  }
}

pub proof fn the_limit_can_be_trusted(survey: Survey, new: Location) {
  require room.is_ordinary_path(new)
  claim if survey.limit() is some(limit) and new.bytes.size <= limit.length {
    every entry in survey.entries {
      every finding in entry.findings {
        if finding.grade is :binary | :blocked { room.fits(finding.found, new) }
      }
    }
  }
}

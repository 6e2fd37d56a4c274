// Adds what was found in one file or member to the survey.
import ./compression
import ./excerpts
import ./file_search { Searched, search_file }
import ./findings { Entry, Finding, Gap, Survey, Unclear, UnclearFile }
import ./logs
import ./matching { Match }
import ./move { Move }
import ./names { Name }
import ./places { Place }
import ./source { Source }

pub fn add_plain(edit so_far: Survey, name: Name, edit source: Source, move: Move) {
  claim if succeeds {
    any search_file(named, _, given) returned searched {
      named == name
        and given == move
        and is_plainly_listed(old so_far, so_far, name, searched, move)
    }
  }

  claim so_far.keeps(old so_far)

  searched = search_file(name, edit source, move)
  add_searched(edit so_far, name, edit source, searched, move)
  hidden = compression.concealment(name.own(), searched.contents, searched.clues, edit source)
  if hidden is some(cause) { so_far.gaps.push(Gap { name, reason: cause.reason }) }
}

pub spec fn is_plainly_listed(
  before: Survey,
  after: Survey,
  name: Name,
  searched: Searched,
  move: Move,
) -> Bool {
  is_hidden = compression.is_hidden(name.own(), searched.contents, searched.bytes)
  is_listed(before, after, name, searched, move)
    and has_unclear(before.unclear, after.unclear, name, searched.unclear)
    and (not is_hidden or after.has_new_gap(before, name))
}

pub fn add_searched(
  edit so_far: Survey,
  name: Name,
  edit source: Source,
  searched: Searched,
  move: Move,
) {
  proved require searched.is_sifted()

  // Each match that counts reaches the work list, and nothing else does. It's under this file's
  // name, and is graded for the proposed location. Each unclear place is listed too.
  claim if succeeds { is_listed(old so_far, so_far, name, searched, move) }
  claim if succeeds {
    has_unclear(old so_far.unclear, so_far.unclear, name, searched.unclear)
  }

  claim so_far.keeps(old so_far) and so_far.gaps == old so_far.gaps

  is_old_output = logs.has_log_name(name.own()) or move.harmless.covers(name.path)
  listed = match searched.matches {
    :bare(matches) => {
      var graded = findings.grade_all(searched.contents, is_old_output, matches, move.new)
      for edit finding in graded {
        if finding.grade.is_work { finding.excerpt = excerpts.read(edit source, finding.found) }
      }

      graded
    }
    :excerpted(matches) => matches.map(one => {
      grade = findings.grade(searched.contents, is_old_output, one.found, move.new)
      Finding { grade, found: one.found, excerpt: if grade.is_work { one.excerpt } else { [] } }
    })
  }

  if not listed.is_empty() { so_far.entries.push(Entry { name, findings: listed }) }
  add_unclear(edit so_far.unclear, name, edit source, searched.unclear)
}

spec fn is_listed(
  before: Survey,
  after: Survey,
  name: Name,
  searched: Searched,
  move: Move,
) -> Bool {
  counted = searched.matches.all().filter(found => findings.counts_in(searched.contents, found))
  if counted.is_empty() { return after.entries == before.entries }
  is_old_output = logs.has_log_name(name.own()) or move.harmless.covers(name.path)
  after.entries.last() is some(entry)
    and after.entries == before.entries + [entry]
    and entry.name == name
    and entry.findings.map(finding => finding.found) == counted
    and every finding in entry.findings {
      (finding.grade is :binary | :blocked) == (searched.contents is :binary)
        and finding.grade
          == findings.grade(searched.contents, is_old_output, finding.found, move.new)
    }
}

fn add_unclear(edit listed: List<UnclearFile>, name: Name, edit source: Source, unclear: [Place]) {
  claim if succeeds { has_unclear(old listed, listed, name, unclear) }
  claim (old listed).is_prefix_of(listed)

  if unclear.is_empty() { return }
  var shown = List<Unclear>()
  for place in unclear {
    excerpt = excerpts.read(edit source, Match { offset: place.offset, size: place.size })
    shown.push(Unclear { place, excerpt })
  }

  listed.push(UnclearFile { name, places: shown })
}

spec fn has_unclear(
  before: [UnclearFile],
  after: [UnclearFile],
  name: Name,
  unclear: [Place],
) -> Bool {
  if unclear.is_empty() { return after == before }
  after.last() is some(file)
    and after == before + [file]
    and file.name == name
    and file.places.map(shown => shown.place) == unclear
}

// Walks the folder, and searches each file and link in it. It follows no link, and opens no pipe,
// socket or device.
import file_details
import file_trees { WalkAction, WalkEntry }
import io
import ./contents { Contents, Sniffer }
import ./excerpts
import ./findings { Entry, Finding, Gap, Survey, Unclear, UnclearFile }
import ./links
import ./location { Location }
import ./logs
import ./matching { Match }
import ./move { Move }
import ./names { Name }
import ./places { Place, Scan }
import ./search { Search }

pub fn survey(folder: io.Folder, move: Move) -> Survey {
  device = file_details.metadata_of(folder).device
  var so_far = Survey {}
  file_trees.walk_in(folder, entry => {
    visit(edit so_far, entry, device, move) catch e {
      add_gap(edit so_far, entry, "{e.reason}")
      :skip
    }
  })

  so_far
}

fn visit(edit so_far: Survey, entry: WalkEntry, device: Int, move: Move) -> WalkAction {
  // Nothing that could hold a location is passed over in silence.
  claim if succeeds {
    is_gap = so_far.gaps.size > old so_far.gaps.size
    match entry.event {
      :found(:file) => add_file returned _
      :found(:link) => add_link returned _
      :found(:folder) => result is :enter or is_gap
      :found(:pipe | :socket | :char_device | :block_device) | :leaving(..) => true
      :found(:unknown) | :failed(_) => is_gap
    }
  }

  // Nothing that's been listed is lost, even if this entry fails.
  claim (old so_far.entries).is_prefix_of(so_far.entries)
  claim (old so_far.unclear).is_prefix_of(so_far.unclear)
  claim (old so_far.gaps).is_prefix_of(so_far.gaps)

  match entry.event {
    :found(:file) => add_file(edit so_far, entry, move)
    :found(:link) => add_link(edit so_far, entry, move)
    :found(:folder) => {
      // What's mounted won't move with the folder, and may be as endless as /proc.
      metadata = file_trees.metadata_of(entry) else fail file_trees.error_at(entry, :missing)
      if metadata.device == device { return :enter }
      add_gap(edit so_far, entry, "another file system is mounted here")
    }
    :found(:pipe | :socket | :char_device | :block_device) | :leaving(..) => {}
    :found(:unknown) => add_gap(edit so_far, entry, "its kind is unknown")
    :failed(reason) => fail file_trees.error_at(entry, reason)
  }

  :skip
}

fn name_of(entry: WalkEntry) -> Name { Name { path: entry.relative_path } }

fn add_gap(edit so_far: Survey, entry: WalkEntry, reason: Str) {
  so_far.gaps.push(Gap { name: name_of(entry), reason })
}

fn add_link(edit so_far: Survey, entry: WalkEntry, move: Move) {
  target = file_trees.link_target_of(entry)
  so_far.links += 1

  parent = entry.relative_path[..entry.relative_path.size - entry.name.size]
  breakage = links.breakage(target, parent, move) else return
  (grade, size) = match breakage {
    :names_old_location(end) => (findings.Grade.link, end)
    :leads_out(end) => (findings.Grade.outward_link, end)
  }

  finding = Finding { grade, found: Match { offset: 0, size }, excerpt: target }
  so_far.entries.push(Entry { name: name_of(entry), findings: [finding] })
}

fn add_file(edit so_far: Survey, entry: WalkEntry, move: Move) {
  // Each match that counts reaches the work list, and nothing else does. It's under this file's
  // name, and is graded for the proposed location.
  claim if succeeds {
    any search_file(_, given) returned searched {
      given == move and is_listed(old so_far, so_far, name_of(entry), searched, move.new)
    }
  }

  // Each unclear place is listed too, under this file's name.
  claim if succeeds {
    every search_file(_, _) returned searched {
      has_unclear(old so_far.unclear, so_far.unclear, name_of(entry), searched.unclear)
    }
  }

  // A compressed file isn't passed off as searched, unless it's a log.
  claim if succeeds and not logs.has_log_name(entry.relative_path) {
    every search_file(_, _) returned searched {
      searched.contents is not :packed(_) or so_far.gaps.last()?.name == name_of(entry)
    }
  }

  // Nor is a script with a payload, whatever its name.
  claim if succeeds {
    every search_file(_, _) returned searched {
      not contents.has_payload(searched.bytes) or so_far.gaps.last()?.name == name_of(entry)
    }
  }

  file = file_trees.open_entry(entry) else fail file_trees.error_at(entry, :missing)
  has_log_name = logs.has_log_name(entry.relative_path)

  // If the file changes meanwhile, what was found is kept, and it's listed as a gap too.
  file.fail_if_changed(() => {
    Searched { contents, matches, unclear, .. } = search_file(file, move)
    var listed = findings.grade_all(contents, has_log_name, matches, move.new)
    for edit finding in listed {
      if finding.grade.is_work { finding.excerpt = read_excerpt(file, finding.found) }
    }

    if not listed.is_empty() {
      so_far.entries.push(Entry { name: name_of(entry), findings: listed })
    }

    add_unclear(edit so_far.unclear, name_of(entry), file, unclear)
    if contents is :packed(:payload) {
      add_gap(edit so_far, entry, "it's a script with a payload, so unpack that and survey it")
    } else if contents is :packed(:whole_file) and not has_log_name {
      add_gap(edit so_far, entry, "it's compressed, so unpack it and survey that")
    }

    so_far.files += 1
    so_far.bytes += file.size()
  })
}

spec fn is_listed(
  before: Survey,
  after: Survey,
  name: Name,
  searched: Searched,
  new: Location,
) -> Bool {
  counted = searched.matches.filter(found => findings.counts_in(searched.contents, found))
  if counted.is_empty() { return after.entries == before.entries }
  after.entries.last() is some(entry)
    and after.entries == before.entries + [entry]
    and entry.name == name
    and entry.findings.map(finding => finding.found) == counted
    and every finding in entry.findings {
      (finding.grade is :binary | :blocked) == (searched.contents is :binary | :packed(_))
        and finding.grade
          == findings.grade(searched.contents, logs.has_log_name(name.own()), finding.found, new)
    }
}

fn add_unclear(edit listed: List<UnclearFile>, name: Name, file: io.File, unclear: [Place]) {
  claim if succeeds { has_unclear(old listed, listed, name, unclear) }
  claim (old listed).is_prefix_of(listed)

  if unclear.is_empty() { return }
  var shown = List<Unclear>()
  for place in unclear {
    excerpt = read_excerpt(file, Match { offset: place.offset, size: place.size })
    shown.push(Unclear { place, excerpt })
  }

  listed.push(UnclearFile { name, places: shown })
}

spec fn has_unclear(
  before: [UnclearFile],
  after: [UnclearFile],
  name: Name,
  unclear: [Place],
) -> Bool {
  if unclear.is_empty() { return after == before }
  after.last() is some(file)
    and after == before + [file]
    and file.name == name
    and file.places.map(shown => shown.place) == unclear
}

// `bytes` are all that the reads gave, joined.
type Searched {
  contents: Contents,
  matches: List<Match>,
  unclear: List<Place>,
  bytes: ProofOnly<List<u8>>,
}

// Text has no unclear places, and shouldn't spend time or memory on them. So a file is scanned for
// them if its first piece is binary, and is read again if it only turns out to be later.
fn search_file(file: io.File, move: Move) -> Searched {
  // However the reads fall, the answers are those for the whole file.
  claim if succeeds and result.bytes.size <= Size.max_items() {
    result.matches == search.matches_in(move.targets, result.bytes)
  }

  claim if succeeds { search.are_in_order(result.matches, result.bytes.size) }
  claim if succeeds {
    width = contents.encoding_of(result.bytes).unit_size
    is_mixed = any found in result.matches { found.spelling.encoding.unit_size != width }
    (result.contents is :binary | :packed(_)) == (contents.is_binary(result.bytes) or is_mixed)
  }

  claim if succeeds {
    (result.contents is :packed(:whole_file)) == contents.is_packed(result.bytes)
      and (result.contents is :packed(:payload)) == contents.has_payload(result.bytes)
  }

  claim if succeeds and result.contents.encoding() is some(own) {
    own == contents.encoding_of(result.bytes)
  }

  // Text has no unclear places, and a binary file has just those that the rule gives.
  claim if succeeds and result.contents is :text(_) | :script { result.unclear.is_empty() }
  claim if succeeds
      and result.contents is :binary | :packed(_)
      and result.bytes.size <= Size.max_items() {
    places.are_unclear(
      result.unclear, move.targets.locations, move.neighbors, result.bytes, result.matches,
    )
  }

  var is_known_binary = false
  loop {
    var sniffer = Sniffer(), searcher = Search(move.targets)
    var scan = Scan(move.targets.locations, move.neighbors), is_scanning = true
    var bytes: ProofOnly<List<u8>> = proof_only([])
    file.read_with(piece => {
      invariant sniffer.file == bytes and searcher.file == bytes
      invariant every whole: List<u8> {
        if bytes.is_prefix_of(whole) {
          searcher.outcome(whole) == search.matches_in(move.targets, whole)
        }
      }

      invariant not is_scanning or scan.file == bytes
      invariant every whole: List<u8> {
        if is_scanning and bytes.is_prefix_of(whole) { scan.is_right_so_far(whole) }
      }

      bytes = joined(bytes, piece)
      sniffer.add(piece)
      searcher.add(piece)
      is_scanning = is_scanning and (is_known_binary or sniffer.has_binary_unit)
      if is_scanning { scan.add(piece) }
    })

    // A record that begins with two small numbers looks like wide text, but its strings don't.
    (sniffed, matches) = (sniffer.finish(), searcher.finish())
    has_other_width = sniffed.encoding() is some(own)
      and matches.any(found => found.spelling.encoding.unit_size != own.unit_size)
    judged: Contents = if has_other_width { :binary } else { sniffed }
    if judged is :text(_) | :script {
      return Searched { contents: judged, matches, unclear: [], bytes }
    }

    if is_scanning {
      unclear = places.unclear_among(scan.finish(), matches)
      return Searched { contents: judged, matches, unclear, bytes }
    }

    is_known_binary = true
  }
}

fn joined(bytes: ProofOnly<List<u8>>, piece: [u8]) -> ProofOnly<List<u8>> {
  proof_only(bytes + piece)
}

fn read_excerpt(file: io.File, found: Match) -> List<u8> {
  (start, end) = excerpts.span(found)
  known_end = max(file.size(), found.offset + found.size)
  bytes = file.read_exact(start, min(end, known_end) - start) else fail file.error(:changed)
  excerpts.excerpt(bytes, found)
}

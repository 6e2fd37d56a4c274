// Reads one file's bytes, and finds what they hold. A zip's member goes the same way.
import ./contents { Clues, Contents, Sniffer }
import ./excerpts { Excerpted }
import ./findings
import ./manifests { ManifestSearch, has_manifest_name }
import ./matching { Match }
import ./move { Move }
import ./names { Name }
import ./places { Place, Scan }
import ./search { Search }
import ./source { Source, changed }

// `bytes` are all that the reads gave, as they're stored.
pub data Searched {
  contents: Contents,
  clues: Clues,
  matches: Matches,
  unclear: List<Place>,
  bytes: ProofOnly<List<u8>>,
}

// An excerpt is usually read later, and only if it's wanted. But a manifest's show its joined text,
// which the file doesn't hold, so they come with the matches.
pub type Matches = bare(List<Match>) | excerpted(List<Excerpted>)

pub spec fn Matches.all(self) -> [Match] {
  match self {
    :bare(matches) => matches
    :excerpted(matches) => excerpts.matches_of(matches)
  }
}

// A match is only given an excerpt if it counts as a finding.
pub spec fn Searched.is_sifted(self) -> Bool {
  @matches is :bare(_) or every found in @matches.all() { findings.counts_in(@contents, found) }
}

spec fn is_manifest(name: Name, file: [u8]) -> Bool {
  has_manifest_name(name.own())
    and not contents.is_binary(file)
    and contents.encoding_of(file) is :narrow
}

// Most files are read once. These are read twice:
// - a manifest, first to see that it's 8-bit text, and then to join its lines
// - a binary file whose first piece doesn't show that, since it wasn't scanned for unclear places
pub fn search_file(name: Name, edit source: Source, move: Move) -> Searched {
  // However the reads fall, the answers are those for the whole file.
  claim if succeeds and result.bytes.size <= Size.max_items() {
    if is_manifest(name, result.bytes) {
      manifests.are_matches_of(result.matches.all(), move.targets, result.bytes)
    } else {
      result.matches.all() == search.matches_in(move.targets, result.bytes)
    }
  }

  claim if succeeds
      and (result.bytes.size <= Size.max_items() or not is_manifest(name, result.bytes)) {
    search.are_in_order(result.matches.all(), result.bytes.size)
  }

  claim if succeeds {
    width = contents.encoding_of(result.bytes).unit_size
    is_mixed = any found in result.matches.all() { found.spelling.encoding.unit_size != width }
    (result.contents is :binary) == (contents.is_binary(result.bytes) or is_mixed)
  }

  claim if succeeds { result.clues.file == result.bytes and result.is_sifted() }
  claim if succeeds and result.contents.encoding() is some(own) {
    own == contents.encoding_of(result.bytes)
  }

  // A script is never taken for other text, which could be called harmless.
  claim if succeeds and result.contents is :text(_) | :script {
    (result.contents is :script) == result.bytes.starts_with("#!")
  }

  // Text has no unclear places, and a binary file has just those that the rule gives.
  claim if succeeds and result.contents is :text(_) | :script { result.unclear.is_empty() }
  claim if succeeds and result.contents is :binary and result.bytes.size <= Size.max_items() {
    places.are_unclear(
      result.unclear,
      move.targets.locations,
      move.neighbors,
      result.bytes,
      result.matches.all(),
    )
  }

  may_be_manifest = has_manifest_name(name.own())
  least: Effort = if may_be_manifest { :sniff } else { :search }
  var outcome = read_through(edit source, move, may_be_manifest, least)
  if outcome is :fell_short {
    outcome = read_through(edit source, move, may_be_manifest, :scan)
  }

  match take outcome {
    :searched(searched) => searched
    :manifest => search_manifest(edit source, move)
    :fell_short => never
  }
}

// What's done with each piece of a file. Each includes the ones before it.
type Effort =
  | sniff   // Tell text from binary, which is all that a manifest's stored bytes need.
  | search  // Find the matches, which is all that other text needs.
  | scan    // Find the unclear places, which only a binary file has.

fn Effort.includes(self, other: Effort) -> Bool { Int(self) >= Int(other) }

// A reading falls short if the file turns out to need more effort than it was given.
type Outcome = searched(Searched) | manifest | fell_short

fn read_through(edit source: Source, move: Move, may_be_manifest: Bool, least: Effort) -> Outcome {
  var pass = Pass(move, least)
  source.read_all(piece => pass.add(piece))
  Pass { sniffer, searcher, scan, effort, bytes, .. } = take pass
  (sniffed, clues) = sniffer.finish()
  if may_be_manifest and sniffed.encoding() is some(:narrow) { return :manifest }

  matches = searcher.finish()
  judged = judge_by_widths(sniffed, matches)
  needed: Effort = if judged is :binary { :scan } else { :search }
  if not effort.includes(needed) { return :fell_short }

  unclear = if judged is :binary { places.unclear_among(scan.finish(), matches) } else { [] }
  :searched(Searched { contents: judged, clues, matches: :bare(matches), unclear, bytes })
}

// A record that begins with two small numbers looks like wide text, but its strings don't.
fn judge_by_widths(sniffed: Contents, matches: [Match]) -> Contents {
  own = sniffed.encoding() else return sniffed
  has_other_width = matches.any(found => found.spelling.encoding.unit_size != own.unit_size)
  if has_other_width { :binary } else { sniffed }
}

fn search_manifest(edit source: Source, move: Move) -> Searched {
  claim if succeeds and result.bytes.size <= Size.max_items() {
    manifests.are_matches_of(result.matches.all(), move.targets, result.bytes)
      and search.are_in_order(result.matches.all(), result.bytes.size)
  }

  claim if succeeds {
    result.contents.encoding() is some(:narrow)
      and not contents.is_binary(result.bytes)
      and contents.encoding_of(result.bytes) is :narrow
      and (result.contents is :script) == result.bytes.starts_with("#!")
      and result.clues.file == result.bytes
      and result.unclear.is_empty()
      and every found in result.matches.all() { findings.counts_in(result.contents, found) }
  }

  var sniffer = Sniffer(), searcher = ManifestSearch(move.targets)
  source.read_between(0, source.size(), piece => {
    invariant searcher.joiner.file == sniffer.file

    sniffer.add(piece)
    searcher.add(piece)
  })

  bytes = sniffer.file
  ((sniffed, clues), found) = (sniffer.finish(), searcher.finish())
  if sniffed.encoding() is not some(:narrow) { fail changed() }
  proof if bytes.size <= Size.max_items() {
    manifests.placed_matches_are_in_order(excerpts.matches_of(found.matches), move.targets, bytes)
  }

  Searched { contents: sniffed, clues, matches: :excerpted(found.matches), unclear: [], bytes }
}

// One reading of a file, from its start. So that no time or memory goes on work that isn't needed,
// the effort drops to what the pieces so far call for, though not below `least`. It can't rise
// again, since it has missed a piece by then.
type Pass {
  move: read Move,
  least: Effort,
  effort: Effort = :scan,
  sniffer: Sniffer,
  searcher: Search,
  scan: Scan,
  bytes: ProofOnly<List<u8>> = proof_only([]),
}
  claim @sniffer.file == @bytes and @effort.includes(@least)
  claim @effort is :sniff or @searcher.file == @bytes
  claim every whole: List<u8> {
    if @effort is not :sniff and @bytes.is_prefix_of(whole) {
      @searcher.outcome(whole) == search.matches_in(@move.targets, whole)
    }
  }

  claim @scan.locations == @move.targets.locations and identical(@scan.neighbors, @move.neighbors)
  claim @effort is not :scan or @scan.file == @bytes
  claim every whole: List<u8> {
    if @effort is :scan and @bytes.is_prefix_of(whole) { @scan.is_right_so_far(whole) }
  }

fn Pass.new(move: Move, least: Effort) -> Pass {
  scan = Scan(move.targets.locations, move.neighbors)
  Pass { move, least, sniffer: Sniffer(), searcher: Search(move.targets), scan }
}

fn Pass.add(edit self, piece: [u8]) {
  @bytes = proof_only(@bytes + piece)
  @sniffer.add(piece)
  called_for: Effort = if @sniffer.has_binary_unit {
    :scan
  } else if @sniffer.is_wide() {
    :search
  } else {
    :sniff
  }

  wanted = if called_for.includes(@least) { called_for } else { @least }
  if @effort.includes(wanted) { @effort = wanted }
  if @effort.includes(:search) { @searcher.add(piece) }
  if @effort.includes(:scan) { @scan.add(piece) }
}

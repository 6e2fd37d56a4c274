// Reads one file's bytes, and finds what they hold. A zip's member goes the same way.
import ./contents { Clues, Contents, Sniffer }
import ./excerpts
import ./findings
import ./manifests { ManifestSearch, has_manifest_name }
import ./matching { Match }
import ./move { Move }
import ./names { Name }
import ./places { Place, Scan }
import ./search { Search }
import ./source { Source, changed }

// `bytes` are all that the reads gave, as they're stored.
pub data Searched {
  contents: Contents,
  clues: Clues,
  matches: List<Match>,
  unclear: List<Place>,
  bytes: ProofOnly<List<u8>>,
  excerpts: List<List<u8>>? = none,  // of a manifest's matches, which all count
}

spec fn is_manifest(name: Name, file: [u8]) -> Bool {
  has_manifest_name(name.own())
    and not contents.is_binary(file)
    and contents.encoding_of(file) is :narrow
}

// Text has no unclear places, and shouldn't spend time or memory on them. So a file is scanned for
// them if its first piece is binary, and is read again if it only turns out to be later. Likewise
// the stored bytes of a file with a manifest's name are only searched once it shows that it's
// binary or wide. A manifest is read a second time, to join its lines.
pub fn search_file(name: Name, edit source: Source, move: Move) -> Searched {
  // However the reads fall, the answers are those for the whole file.
  claim if succeeds and result.bytes.size <= Size.max_items() {
    if is_manifest(name, result.bytes) {
      manifests.are_matches_of(result.matches, move.targets, result.bytes)
    } else {
      result.matches == search.matches_in(move.targets, result.bytes)
    }
  }

  claim if succeeds
      and (result.bytes.size <= Size.max_items() or not is_manifest(name, result.bytes)) {
    search.are_in_order(result.matches, result.bytes.size)
  }

  claim if succeeds {
    width = contents.encoding_of(result.bytes).unit_size
    is_mixed = any found in result.matches { found.spelling.encoding.unit_size != width }
    (result.contents is :binary) == (contents.is_binary(result.bytes) or is_mixed)
  }

  claim if succeeds { result.clues.file == result.bytes }
  claim if succeeds and result.contents.encoding() is some(own) {
    own == contents.encoding_of(result.bytes)
  }

  // A script is never taken for other text, which could be called harmless.
  claim if succeeds and result.contents is :text(_) | :script {
    (result.contents is :script) == result.bytes.starts_with("#!")
  }

  // Text has no unclear places, and a binary file has just those that the rule gives.
  claim if succeeds and result.contents is :text(_) | :script { result.unclear.is_empty() }
  claim if succeeds and result.contents is :binary and result.bytes.size <= Size.max_items() {
    places.are_unclear(
      result.unclear, move.targets.locations, move.neighbors, result.bytes, result.matches,
    )
  }

  may_be_manifest = has_manifest_name(name.own())
  var is_known_binary = false
  loop {
    var pass = Pass(move, may_be_manifest, is_known_binary)
    pass.read(edit source)
    Pass { sniffer, searcher, scan, is_searching, is_scanning, bytes, .. } = take pass
    ((sniffed, clues), matches) = (sniffer.finish(), searcher.finish())
    if may_be_manifest and sniffed.encoding() is some(:narrow) {
      return search_manifest(edit source, move)
    }

    // A record that begins with two small numbers looks like wide text, but its strings don't.
    has_other_width = sniffed.encoding() is some(own)
      and matches.any(found => found.spelling.encoding.unit_size != own.unit_size)
    judged: Contents = if has_other_width { :binary } else { sniffed }
    if is_searching and judged is :text(_) | :script {
      return Searched { contents: judged, clues, matches, unclear: [], bytes }
    }

    if is_scanning {
      unclear = places.unclear_among(scan.finish(), matches)
      return Searched { contents: judged, clues, matches, unclear, bytes }
    }

    is_known_binary = true
  }
}

fn search_manifest(edit source: Source, move: Move) -> Searched {
  claim if succeeds and result.bytes.size <= Size.max_items() {
    manifests.are_matches_of(result.matches, move.targets, result.bytes)
      and search.are_in_order(result.matches, result.bytes.size)
  }

  claim if succeeds {
    result.contents.encoding() is some(:narrow)
      and not contents.is_binary(result.bytes)
      and contents.encoding_of(result.bytes) is :narrow
      and (result.contents is :script) == result.bytes.starts_with("#!")
      and result.clues.file == result.bytes
      and result.unclear.is_empty()
      and every found in result.matches { findings.counts_in(result.contents, found) }
  }

  var sniffer = Sniffer(), searcher = ManifestSearch(move.targets)
  source.read_between(0, source.size(), piece => {
    invariant searcher.joiner.file == sniffer.file

    sniffer.add(piece)
    searcher.add(piece)
  })

  bytes = sniffer.file
  ((sniffed, clues), found) = (sniffer.finish(), searcher.finish())
  if sniffed.encoding() is not some(:narrow) { fail changed() }
  proof if bytes.size <= Size.max_items() {
    manifests.placed_matches_are_in_order(found.matches, move.targets, bytes)
  }

  Searched {
    contents: sniffed,
    clues,
    matches: found.matches,
    unclear: [],
    bytes,
    excerpts: found.excerpts,
  }
}

// One reading of a file, from its start.
type Pass {
  move: read Move,
  may_be_manifest: Bool,
  is_known_binary: Bool,
  sniffer: Sniffer,
  searcher: Search,
  scan: Scan,
  is_searching: Bool = true,
  is_scanning: Bool = true,
  bytes: ProofOnly<List<u8>> = proof_only([]),
}
  claim @sniffer.file == @bytes and (@is_searching or not @is_scanning)
  claim not @is_searching or @searcher.file == @bytes
  claim every whole: List<u8> {
    if @is_searching and @bytes.is_prefix_of(whole) {
      @searcher.outcome(whole) == search.matches_in(@move.targets, whole)
    }
  }

  claim @scan.locations == @move.targets.locations and identical(@scan.neighbors, @move.neighbors)
  claim not @is_scanning or @scan.file == @bytes
  claim every whole: List<u8> {
    if @is_scanning and @bytes.is_prefix_of(whole) { @scan.is_right_so_far(whole) }
  }

fn Pass.new(move: Move, may_be_manifest: Bool, is_known_binary: Bool) -> Pass {
  scan = Scan(move.targets.locations, move.neighbors)
  Pass {
    move,
    may_be_manifest,
    is_known_binary,
    sniffer: Sniffer(),
    searcher: Search(move.targets),
    scan,
  }
}

fn Pass.read(edit self, edit source: Source) {
  from constants

  if source is :plain(:file(file)) { return file.read_with(piece => @add(piece)) }
  source.read_between(0, source.size(), piece => @add(piece))
}

fn Pass.add(edit self, piece: [u8]) {
  @bytes = proof_only(@bytes + piece)
  @sniffer.add(piece)
  @is_scanning = @is_scanning and (@is_known_binary or @sniffer.has_binary_unit)
  @is_searching = @is_searching and (not @may_be_manifest or @is_scanning or @sniffer.is_wide())
  if @is_searching { @searcher.add(piece) }
  if @is_scanning { @scan.add(piece) }
}

pub fn read_excerpt(edit source: Source, found: Match) -> List<u8> {
  (start, end) = excerpts.span(found)
  known_end = max(source.size(), found.offset + found.size)
  excerpts.excerpt(source.read(start, min(end, known_end) - start), found)
}

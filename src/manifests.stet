// Searches a jar's manifest, whose lines Java wraps at 72 bytes. The joined text is searched, and
// each match is placed in the stored bytes.
import ./excerpts { Excerpted, matches_of }
import ./findings
import ./matching { Match, Targets }
import ./search { Search }
import ./wraps { Joiner }

// A file of this name is only a manifest if it's 8-bit text.
pub fn has_manifest_name(path: [u8]) -> Bool {
  (folder, name) = path.cut_last('/')
  (name else folder).equals_no_case_ascii("MANIFEST.MF")
}

// Whether these are the matches that the manifest would get unwrapped, each in its stored bytes.
pub spec fn are_matches_of(matches: [Match], targets: Targets, file: [u8]) -> Bool {
  are_placed(
    matches,
    search.matches_in(targets, wraps.joined(file)),
    wraps.kept_before(file, file.size),
  )
}

// `offsets` says where each byte of the joined text is stored.
spec fn are_placed(matches: [Match], unwrapped: [Match], offsets: [Int]) -> Bool {
  counted = unwrapped.filter(found => findings.counts_in(:text(:narrow), found))
  matches.size == counted.size
    and every i, found in matches { is_placed(found, counted[i], offsets) }
}

// It runs from the location's first byte to its last, and is spelled and judged the same.
spec fn is_placed(found: Match, unwrapped: Match, offsets: [Int]) -> Bool {
  offsets.get(unwrapped.offset) == found.offset
    and offsets.get(unwrapped.offset + unwrapped.size - 1) == found.offset + found.size - 1
    and found.spelling == unwrapped.spelling
    and found.certainty == unwrapped.certainty
}

pub proof fn placed_matches_are_in_order(matches: [Match], targets: Targets, file: [u8]) {
  require file.size <= Size.max_items(), are_matches_of(matches, targets, file)
  claim search.are_in_order(matches, file.size)

  text = wraps.joined(file)
  search.matches_are_in_order(targets, text)
  counted =
    search.matches_in(targets, text).filter(found => findings.counts_in(:text(:narrow), found))
  prove search.are_in_order(counted, text.size)
}

// Each match has an excerpt. That's cut as the text goes by, since any number of wraps may lie
// between a match and the text around it.
pub data Found {
  matches: List<Excerpted> = [],
  unwrapped: ProofOnly<List<Match>> = proof_only([]),  // all that the search gave
}

pub type ManifestSearch {
  targets: read Targets,
  pub readonly joiner: Joiner,
  searcher: Search,
  found: Found = Found {},
}
  claim @searcher.file == @joiner.whole_text
  claim every whole: List<u8> {
    if @joiner.file.is_prefix_of(whole) { @joiner.is_right_so_far(whole) }
  }
  claim every text: List<u8> {
    if @searcher.file.is_prefix_of(text) {
      @found.unwrapped + @searcher.outcome(text) == search.matches_in(@targets, text)
    }
  }
  claim are_placed(matches_of(@found.matches), @found.unwrapped, @joiner.all_offsets)

pub fn ManifestSearch.new(targets: Targets) -> ManifestSearch {
  claim result.joiner.file.is_empty()

  ManifestSearch { targets, joiner: Joiner(), searcher: Search(targets) }
}

pub fn ManifestSearch.add(edit self, piece: [u8]) {
  claim @joiner.file == old @joiner.file + piece
  claim terminates

  searched = @joiner.text.size
  @joiner.add(piece)
  @searcher.add(@joiner.text[searched..])
  @found.add(@searcher.take_matches(), @joiner)

  // The search's own window has all that a later match or its excerpt can reach back to.
  @joiner.forget_before(@searcher.window_offset)
}

pub fn ManifestSearch.finish(take self) -> Found {
  claim if @joiner.file.size <= Size.max_items() {
    are_matches_of(matches_of(result.matches), @targets, @joiner.file)
  }

  claim every found in matches_of(result.matches) { findings.counts_in(:text(:narrow), found) }
  claim terminates

  searched = @joiner.text.size
  @joiner.finish()
  @searcher.add(@joiner.text[searched..])
  @found.add((take @searcher).finish(), @joiner)
  @found
}

// `matches` are in the joined text. Those that text isn't blamed for are dropped at once, so that
// they take no memory.
fn Found.add(edit self, matches: [Match], joiner: Joiner) {
  proved require are_placed(matches_of(@matches), @unwrapped, joiner.all_offsets)
  claim @unwrapped == old @unwrapped + matches
  claim are_placed(matches_of(@matches), @unwrapped, joiner.all_offsets)
  claim terminates

  for found in matches {
    @unwrapped = proof_only(@unwrapped + [found])
    if not found.certainty.counts_in_text or found.spelling.encoding is not :narrow { continue }
    offsets = joiner.offsets[found.offset - joiner.start..]
    (first, last) = (offsets[0], offsets[found.size - 1])
    placed = Match { ..found, offset: first, size: last + 1 - first }

    (start, end) = excerpts.span(found)
    around = joiner.text[start - joiner.start..].first_items(end - start)
    @matches.push(Excerpted { found: placed, excerpt: excerpts.excerpt(around, found) })
  }
}

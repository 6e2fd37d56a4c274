// Searches a jar's manifest, whose lines Java wraps at 72 bytes. The joined text is searched, and
// each match is placed in the stored bytes.
import ./excerpts
import ./matching { Match, Targets }
import ./search { Search }
import ./wraps { Joiner }

// A file of this name is only a manifest if it's 8-bit text.
pub fn has_manifest_name(path: [u8]) -> Bool {
  (folder, name) = path.cut_last('/')
  (name else folder).equals_no_case_ascii("MANIFEST.MF")
}

// Each match has an excerpt. That's cut as the text goes by, since any number of wraps may lie
// between a match and the text around it.
pub data Found { matches: List<Match> = [], excerpts: List<List<u8>> = [] }

pub type ManifestSearch { joiner: Joiner, searcher: Search, found: Found = Found {} }

pub fn ManifestSearch.new(targets: Targets) -> ManifestSearch {
  ManifestSearch { joiner: Joiner(), searcher: Search(targets) }
}

pub fn ManifestSearch.add(edit self, piece: [u8]) {
  searched = @joiner.text.size
  @joiner.add(piece)
  @searcher.add(@joiner.text[searched..])
  @found.add(@searcher.take_matches(), @joiner)

  // The search's own window has all that a later match or its excerpt can reach back to.
  @joiner.forget_before(@searcher.window_offset)
}

pub fn ManifestSearch.finish(take self) -> Found {
  searched = @joiner.text.size
  @joiner.finish()
  @searcher.add(@joiner.text[searched..])
  @found.add((take @searcher).finish(), @joiner)
  @found
}

// `matches` are in the joined text. Those that text isn't blamed for are dropped at once, so that
// they take no memory.
fn Found.add(edit self, matches: [Match], joiner: Joiner) {
  for found in matches {
    if not found.certainty.counts_in_text or found.spelling.encoding is not :narrow { continue }
    offsets = joiner.offsets[found.offset - joiner.start..]
    (first, last) = (offsets[0], offsets[found.size - 1])
    @matches.push(Match { ..found, offset: first, size: last + 1 - first })

    (start, end) = excerpts.span(found)
    around = joiner.text[start - joiner.start..].first_items(end - start)
    @excerpts.push(excerpts.excerpt(around, found))
  }
}

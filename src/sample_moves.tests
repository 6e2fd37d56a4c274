// Helpers for the tests that need a move, or a survey for one, but not the command line.
import io
import ./findings { Survey }
import ./harmless { Harmless }
import ./location { Location }
import ./matching { Targets }
import ./move { Move }
import ./names { Name }
import ./source { Source }
import ./walk
import ./zip_listing { Allowance }

// The folder is at /opt/app.
pub fn sample_move(
  new: Str = "/srv/ledger",
  aliases: [Text] = [],
  lookalikes: [Text] = [],
  harmless_paths: [Text] = [],
) -> Move {
  home = Location("/opt/app")
  Move {
    home,
    new: Location(new),
    targets: Targets {
      locations: [home] + aliases.map(path => Location(path)),
      lookalikes: lookalikes.map(path => Location(path)),
    },
    harmless: harmless_of(harmless_paths),
  }
}

pub fn harmless_of(paths: [Text]) -> Harmless {
  Harmless { paths: Set.of(paths.map(path => copy path.bytes)) }
}

// Surveys the folder app on the test's disk.
pub fn survey_app(move: Move, opens_zips: Bool = false) -> Survey {
  walk.survey(io.Folder.open_to_read("app"), move, opens_zips)
}

// Surveys one file in memory, and opens it if it's a zip.
pub fn survey_bytes(
  path: Str,
  bytes: [u8],
  move: Move,
  take allowance: Allowance = Allowance {},
) -> Survey {
  var survey = Survey {}, whole = Source.plain(:memory(bytes))
  zip_listing.add(edit survey, Name { path: path.bytes }, edit whole, edit allowance, move)
  survey
}

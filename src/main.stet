// can-move FOLDER --to NEW [--alias OLD]... [--harmless PATH]... [--open-zips] [--json]
import cli
import io
import system
import ./addresses
import ./findings { Verdict }
import ./harmless { Harmless }
import ./json_report
import ./location { Location }
import ./lookalikes
import ./matching { Targets }
import ./move { Destination, Move }
import ./neighbors { Neighbors }
import ./report
import ./walk

// Lists where an application has memorized its own location, and how hard each place is to change.
//
// Exit codes: 0 nothing to change, 1 changes needed, 2 the survey couldn't run, 3 the new location
// is too long for a binary field, 4 something is unclear or wasn't searched.
data Options {
  folder: cli.File,      // the application's folder
  to: Text,              // the proposed new location
  aliases: List<Text>,   // another path that the folder is or was known by
  harmless: List<Text>,  // a file or folder in FOLDER that holds only old output
  open_zips: Bool,       // search inside .jar, .war and other zip files
  json: Bool,            // print JSON Lines, with every finding
}

Options is cli.Cli {
  folder as "FOLDER", to as "--to NEW", aliases as "-a --alias OLD", harmless as "--harmless PATH"
}

type BadArgument { message: Text }

table exit_code(verdict: Verdict) -> u8 {
  :free       => 0
  :needs_work => 1
  :blocked    => 3
  :incomplete => 4
}

fn read_location(role: Str, path: Str) -> Location {
  Location(system.raw_name_bytes(path)) catch problem {
    fail BadArgument { message: "{role} {problem.message}: {path}" }
  }
}

// Returns the path's plain form.
fn read_harmless(folder: io.Folder, path: Str) -> List<u8> {
  plain = harmless.plain_form(system.raw_name_bytes(path)) catch problem {
    fail bad_harmless(problem.message, path)
  }

  // The walk follows no link, so it would never come to such a path.
  through_link = "must not be a link, or pass through one"
  stat = folder.stat(system.decode_file_name(plain)) catch e {
    if e.reason is :link { fail bad_harmless(through_link, path) }
    fail bad_harmless("couldn't be looked up ({e.reason})", path)
  }

  found = stat else fail bad_harmless("must exist in the surveyed folder", path)
  if found.kind is :link { fail bad_harmless(through_link, path) }
  plain
}

fn bad_harmless(problem: Str, path: Str) -> BadArgument {
  BadArgument { message: "--harmless {problem}: {path}" }
}

// Returns each path that the folder is or was known by, with its real one first.
fn known_locations(home: Location, options: Options) -> List<Location> {
  var locations: List<Location> = [home]
  working_folder = Env.get("PWD").map(value => "{value}")
  if addresses.as_typed(options.folder.path(), options.folder.text(), working_folder)
      is some(typed) {
    locations.push_unique(typed)
  }

  for alias in options.aliases { locations.push_unique(read_location("--alias", alias)) }
  locations
}

// Returns none unless a link on the way to the new location leads somewhere else.
fn real_destination(new: Location, known: [Location]) -> Destination? {
  real = addresses.real_path_of(new)
  if real == new.bytes { none } else { Destination(real, known) }
}

fn plan_move(folder: io.Folder, options: Options) -> Move {
  new = read_location("--to", options.to)
  home = read_location("the folder", io.real_path(options.folder.path()))
  known = known_locations(home, options)
  real_new = real_destination(new, known)
  locations = Destination(new.bytes, known).old_locations
  if locations.is_empty() {
    fail BadArgument {
      message: "the folder is already there, so name its old location with --alias",
    }
  }

  paths = Set.of(options.harmless.map(path => read_harmless(folder, path)))
  nearby = locations.flat_map(location => addresses.neighbors_of(location))
  Move {
    home,
    new,
    real_new,
    targets: Targets { locations, lookalikes: lookalikes.among(nearby) },
    neighbors: Neighbors(nearby.map(neighbor => neighbor.path)),
    harmless: Harmless { paths },
  }
}

fn run(options: Options) -> Verdict {
  folder = io.Folder.open_to_read(options.folder.path())
  move = plan_move(folder, options)
  survey = walk.survey(folder, move, options.open_zips)
  io.with_stdout(add => if options.json {
    json_report.write(survey, move, add)
  } else {
    report.write(survey, move, add)
  })

  survey.verdict()
}

fn main() -> u8 {
  // The survey changes nothing.
  claim never uses files except [files.read]

  options = cli.read<Options>("can-move") catch e { return cli.report(e) }
  verdict = run(options) catch e {
    return match e {
      BadArgument(bad) => io.report(2, "can-move: {system.unquoted_line(bad.message)}")
      io.Error(failure) => io.report(2, "can-move: {failure}")
    }
  }

  exit_code(verdict)
}

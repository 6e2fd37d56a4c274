// Helpers for the tests that run the real main: they set up the simulated machine, run a survey and
// read what it printed.
import file_details
import json { Json }
import system
import server/scenarios { CommandResult, run_command, write_file }

pub const old_output = "ran /opt/app/bin/close\n"
pub const no_limit = "Longest new location: no binary field was found to limit it."

// Adds these files to /data/app, and surveys that for a move to /srv/ledger.
pub fn survey(
  files: [(Str, [u8])] = [],
  options: Str = "",
  alias: Str = "/opt/app",
) -> CommandResult {
  for (name, contents) in files { write_file("/data/app/{name}", contents) }
  run_command("/data/app --alias '{alias}' --to /srv/ledger {options}")
}

// Each pair is where a link is, and its target.
pub fn make_links(links: [(Text, Text)], folders: [Text] = []) {
  scenarios.main_host().edit_disk((edit disk) => {
    with Fs, Disk, FileInfo, FileControl = edit disk {
      for folder in folders { Fs.folders[folder] = true }
      for (at, target) in links {
        file_details.make_symlink(system.any_path(target), system.any_path(at))
      }
    }
  })
}

pub fn deny_access(path: Path) {
  scenarios.main_host().edit_disk((edit disk) => {
    with Fs, Disk, FileInfo, FileControl = edit disk { file_details.chmod(path, 0) }
  })
}

// Returns the exit code, and the lines between the "Searched" line and the verdict.
pub fn work_list(result: CommandResult) -> (Int, List<Text>) {
  lines = result.stdout.lines()[4..].filter(line => line != "" and not line.starts_with("Verdict"))
  (result.exit_code, lines.map(line => "{line}"))
}

// Returns the exit code, and the findings' lines as --json wrote them.
pub fn finding_lines(result: CommandResult) -> (Int, List<Text>) {
  lines = result.stdout.lines().filter(line => line.starts_with(`{"type":"finding"`))
  (result.exit_code, lines.map(line => "{line}"))
}

// What the tests read of --json. It shares no type with the code that writes it.
type Line = finding(Finding) | unclear(Unclear) | not_searched(NotSearched) | summary(Summary)
data Finding { path: Text, offset: Int, size: Int, grade: Text, doubtful: Bool }
data Unclear { path: Text, offset: Int, size: Int }
data NotSearched { path: Text }
data Summary {}

Line is Json { tag = :member("type") }

fn lines_of(result: CommandResult) -> List<Line> {
  result.stdout.lines().map(line => json.decode<Line>(line))
}

// Returns the exit code, and a few words for each thing that --json lists.
pub fn in_short(result: CommandResult) -> (Int, List<Text>) {
  listed = lines_of(result).filter_map(line => match line {
    :finding(found) => {
      doubt = if found.doubtful { " doubtful" } else { "" }
      some("{found.grade} {found.path} {found.offset}+{found.size}{doubt}")
    }
    :unclear(place) => some("unclear {place.path}")
    :not_searched(gap) => some("not_searched {gap.path}")
    :summary(_) => none
  })

  (result.exit_code, listed)
}

pub type Listed = finding | unclear

// Returns the offset and the size of each.
pub fn spans_of(kind: Listed, result: CommandResult) -> List<(Int, Int)> {
  lines_of(result).filter_map(line => match line {
    :finding(found) if kind is :finding => some((found.offset, found.size))
    :unclear(place) if kind is :unclear => some((place.offset, place.size))
    else => none
  })
}

pub fn paths_found(result: CommandResult) -> Set<Text> {
  Set.of(lines_of(result)
    .filter_map(line => if line is :finding(found) { found.path } else { none }))
}

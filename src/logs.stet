// Recognizes a log by its name. A mistake here would hide real work, so being in a folder named
// logs isn't enough by itself.
import ./compression

const log_endings: List<Text> = [".log", "access_log", "error_log", "nohup.out", "catalina.out"]
const endings_in_log_folder: List<Text> = ["_log", ".out", ".err", ".trc", "syslog", "messages"]

// `path` is relative to the surveyed folder.
pub fn has_log_name(path: [u8]) -> Bool {
  lower = path.lower_ascii()
  names = lower.split('/').list()
  name = names.last() else return false
  stem = without_rotation(compression.without_log_extension(name))
  if log_endings.any(ending => stem.ends_with(ending)) { return true }

  // Tomcat writes logs/localhost_access_log.2009-03-01.txt.
  short_stem = without_rotation(stem.strip_suffix(".txt") else stem)
  names[..names.size - 1].any(folder => folder == "log".bytes or folder == "logs".bytes)
    and endings_in_log_folder.any(ending => short_stem.ends_with(ending))
}

// Drops a number or a date, as in app.log.1 and app.log-2009-03-01, or else .old.
fn without_rotation(name: [u8]) -> [u8] {
  if name.strip_suffix(".old") is some(rest) { return rest }
  last = name.find_last_where(byte => byte is not '0'..='9' | '.' | '-' | '_') else return name
  name[..last + 1]
}

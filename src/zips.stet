// Opens a zip, and lists each member as a plain file would be.
import ./directory { Directory, Entry, Unreadable }
import ./findings { Gap, Survey }
import ./listing
import ./logs
import ./move { Move }
import ./names { Name }
import ./own_bytes { OwnBytes }
import ./source { Source, Store, changed }
import ./unpacker { Data, Problem, Unpacker }
import ./zip

// Lists any file, and opens it if it's a zip.
pub fn add(edit so_far: Survey, name: Name, edit source: Source, move: Move) {
  shape: zip.Shape = if logs.has_log_name(name.own()) { :other } else { zip.shape_of(edit source) }
  match shape {
    :other => listing.add_plain(edit so_far, name, edit source, move)
    :damaged => add_unopened(edit so_far, name, edit source, move)
    :zip(list) => if source is :plain(store) and zip.is_sound(store, list) {
      add_opened(edit so_far, name, store, list, move)
    } else {
      add_unopened(edit so_far, name, edit source, move)
    }
  }
}

// Its first bytes may not look compressed, but it mustn't pass as searched.
fn add_unopened(edit so_far: Survey, name: Name, edit source: Source, move: Move) {
  searched = listing.search_file(edit source, move)
  listing.add_searched(edit so_far, name, edit source, searched, move)
  reason = listing.gap_reason(searched.contents, name) else "it's a zip that can't be opened"
  so_far.gaps.push(Gap { name, reason })
}

fn add_opened(edit so_far: Survey, name: Name, store: Store, list: Directory, move: Move) {
  so_far.zips += 1
  var own = OwnBytes(store, move)
  zip.each_member(store, list, (entry, data) => {
    inner = name.member(store.read(entry.name_start, entry.name_size))
    if add_member(edit so_far, inner, store, data, move) { own.leave_out(data.start, data.end()) }
  }) catch Unreadable(_) {
    fail changed()
  }

  var whole = Source.plain(store)
  listing.add_searched(edit so_far, name, edit whole, own.finish(), move)
}

// Returns whether its data was unpacked.
fn add_member(edit so_far: Survey, name: Name, store: Store, data: Data, move: Move) -> Bool {
  var member = Unpacker(store, data)
  problem = problem_of(edit member)
  if is_folder(name, data, problem) { return problem is none }

  so_far.members += 1
  if problem is some(known) {
    so_far.gaps.push(Gap { name, reason: known.reason })
    return false
  }

  var source = Source.member(member)
  listing.add_plain(edit so_far, name, edit source, move)
  true
}

fn problem_of(edit member: Unpacker) -> Problem? {
  member.check() catch Problem(problem) { return problem }
  none
}

// An entry that's named like a folder but holds data is a member, or damage could hide one.
fn is_folder(name: Name, data: Data, problem: Problem?) -> Bool {
  name.own().ends_with("/") and data.size == 0 and problem is not some(:damaged | :wrong_size)
}

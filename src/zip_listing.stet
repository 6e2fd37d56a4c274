// Opens a zip, and lists each member as a plain file would be.
import ./compression
import ./file_search { search_file }
import ./findings { Gap, Survey }
import ./listing { is_plainly_listed }
import ./logs
import ./member_list { MemberList, Unreadable }
import ./move { Move }
import ./names { Name }
import ./own_bytes { OwnBytes }
import ./source { Source, Store, changed }
import ./unpacker { Data, Problem, Unpacker }
import ./zip_layout

const max_depth_of_zips = 4

// What one file on disk may use. A zip inside another is held in memory.
pub data Allowance { left_to_unpack: Size = 4 << 30, max_inner_zip: Size = 512 << 20 }

// Lists any file or member, and opens it if it's a zip.
pub fn add(
  edit so_far: Survey,
  name: Name,
  edit source: Source,
  edit allowance: Allowance,
  move: Move,
) {
  // Whatever isn't opened is a gap, unless it has a log's name or isn't taken for a zip at all.
  claim if succeeds {
    add_opened returned _
      or so_far.has_new_gap(old so_far, name)
      or ((logs.has_log_name(name.own()) or zip_layout.shape_of returned :other)
        and any search_file(named, _, given) returned searched {
          named == name
            and given == move
            and is_plainly_listed(old so_far, so_far, name, searched, move)
        })
  }

  claim so_far.keeps(old so_far)

  shape: zip_layout.Shape = if logs.has_log_name(name.own()) {
    :other
  } else {
    zip_layout.shape_of(edit source)
  }

  match shape {
    :other => listing.add_plain(edit so_far, name, edit source, move)
    :unopenable => add_unopened(edit so_far, name, edit source, move)
    :zip(list) => {
      if limit_passed(name, source.size(), allowance) is some(reason) {
        return add_unopened(edit so_far, name, edit source, move, reason)
      }

      held: List<u8> = if source is :plain(_) { [] } else { source.read(0, source.size()) }
      store: Store = if source is :plain(outer) { outer } else { :memory(held) }
      if zip_layout.is_sound(store, list) {
        add_opened(edit so_far, name, store, list, edit allowance, move)
      } else {
        add_unopened(edit so_far, name, edit source, move)
      }
    }
  }
}

fn limit_passed(name: Name, size: Size, allowance: Allowance) -> Str? {
  if name.members.size >= max_depth_of_zips {
    "it's a zip inside four others"
  } else if name.is_member() and size > allowance.max_inner_zip {
    "it's a zip of over 512 MiB inside another"
  } else {
    none
  }
}

// Its first bytes may not look compressed, but it mustn't pass as searched.
fn add_unopened(
  edit so_far: Survey,
  name: Name,
  edit source: Source,
  move: Move,
  limit: Str? = none,
) {
  claim if succeeds { so_far.has_new_gap(old so_far, name) }
  claim so_far.keeps(old so_far)

  searched = search_file(name, edit source, move)
  listing.add_searched(edit so_far, name, edit source, searched, move)
  hidden = compression.concealment(name.own(), searched.contents, searched.clues, edit source)
  reason = limit else hidden?.reason else "it's a zip that can't be opened"
  so_far.gaps.push(Gap { name, reason })
}

fn add_opened(
  edit so_far: Survey,
  name: Name,
  store: Store,
  list: MemberList,
  edit allowance: Allowance,
  move: Move,
) {
  claim so_far.keeps(old so_far)

  var own = OwnBytes(store, move)
  zip_layout.each_member(store, list, (entry, data) => {
    inner = name.member(store.read(entry.name_start, entry.name_size), list.is_signed)
    if add_member(edit so_far, inner, store, data, edit allowance, move) {
      own.leave_out(data.start, data.end())
    }
  }) catch Unreadable(_) {
    fail changed()
  }

  var whole = Source.plain(store)
  listing.add_searched(edit so_far, name, edit whole, own.finish(), move)
  so_far.zips += 1
}

// Returns whether its data was unpacked.
fn add_member(
  edit so_far: Survey,
  name: Name,
  store: Store,
  data: Data,
  edit allowance: Allowance,
  move: Move,
) -> Bool {
  // A member is searched only if it passed its check, and is a gap if it isn't searched.
  claim if succeeds {
    (result and Unpacker.check returned _ and any add(name: given) returned _ { given == name })
      or (not result and so_far.has_new_gap(old so_far, name))
      or (name.own().ends_with("/") and data.size == 0)
  }

  claim if succeeds and not result {
    so_far.entries == old so_far.entries and so_far.unclear == old so_far.unclear
  }

  claim so_far.keeps(old so_far)

  var member = Unpacker(store, data)
  problem = allowance.unpack(edit member)
  if is_folder(name, data, problem) { return problem is none }

  so_far.members += 1
  if problem is some(known) {
    so_far.gaps.push(Gap { name, reason: known.reason })
    return false
  }

  var source = Source.member(member)
  add(edit so_far, name, edit source, edit allowance, move)
  true
}

// A damaged member uses up only what it gave, so that a false size doesn't crowd out the others.
fn Allowance.unpack(edit self, edit member: Unpacker) -> Problem? {
  claim if succeeds and result is none {
    Unpacker.check returned _ and @left_to_unpack == old @left_to_unpack - old member.data.size
  }

  claim @left_to_unpack <= old @left_to_unpack

  if member.size() > @left_to_unpack { return :over_limit }
  var problem: Problem? = none
  member.check() catch Problem(found) { problem = found }
  @left_to_unpack -= min(member.position(), member.size())
  problem
}

// An entry that's named like a folder but holds data is a member, or damage could hide one.
fn is_folder(name: Name, data: Data, problem: Problem?) -> Bool {
  name.own().ends_with("/") and data.size == 0 and problem is not some(:damaged | :wrong_size)
}

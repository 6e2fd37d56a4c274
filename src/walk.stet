// Walks the folder, and searches each file and link in it. It follows no link, and opens no pipe,
// socket or device.
import file_details
import file_trees { WalkAction, WalkEntry }
import io
import ./file_search { search_file }
import ./findings { Entry, Finding, Gap, Survey }
import ./links
import ./listing { is_plainly_listed }
import ./matching { Match }
import ./move { Move }
import ./names { Name }
import ./source { Source }
import ./subfolders { Lost, Subfolders }
import ./zip_listing

pub fn survey(folder: io.Folder, move: Move, opens_zips: Bool = false) -> Survey {
  device = file_details.metadata_of(folder).device
  var so_far = Survey { opens_zips }, subfolders = Subfolders(folder)
  file_trees.walk_in(folder, entry => {
    add_lost(edit so_far, subfolders.check_off(entry))
    {
      action = visit(edit so_far, entry, device, move)
      if action is :enter { subfolders.enter(entry) }
      action
    } catch e {
      add_gap(edit so_far, entry, "{e.reason}")
      :skip
    }
  })

  add_lost(edit so_far, subfolders.finish())
  so_far
}

fn visit(edit so_far: Survey, entry: WalkEntry, device: Int, move: Move) -> WalkAction {
  // Nothing that could hold a location is passed over in silence.
  claim if succeeds {
    is_gap = so_far.gaps.size > old so_far.gaps.size
    match entry.event {
      :found(:file) => add_file returned _
      :found(:link) => add_link returned _
      :found(:folder) => result is :enter or is_gap
      :found(:pipe | :socket | :char_device | :block_device) | :leaving(..) => true
      :found(:unknown) | :failed(_) => is_gap
    }
  }

  // Nothing that's been listed is lost, even if this entry fails.
  claim so_far.keeps(old so_far)

  match entry.event {
    :found(:file) => add_file(edit so_far, entry, move)
    :found(:link) => add_link(edit so_far, entry, move)
    :found(:folder) => {
      // What's mounted won't move with the folder, and may be as endless as /proc.
      metadata = file_trees.metadata_of(entry) else fail file_trees.error_at(entry, :missing)
      if metadata.device == device { return :enter }
      add_gap(edit so_far, entry, "another file system is mounted here")
    }
    :found(:pipe | :socket | :char_device | :block_device) | :leaving(..) => {}
    :found(:unknown) => add_gap(edit so_far, entry, "its kind is unknown")
    :failed(reason) => fail file_trees.error_at(entry, reason)
  }

  :skip
}

fn name_of(entry: WalkEntry) -> Name { Name { path: entry.relative_path } }

fn add_gap(edit so_far: Survey, entry: WalkEntry, reason: Str) {
  so_far.gaps.push(Gap { name: name_of(entry), reason })
}

fn add_lost(edit so_far: Survey, folders: [Lost]) {
  for lost in folders {
    so_far.gaps.push(Gap { name: Name { path: lost.path }, reason: "{lost.reason}" })
  }
}

fn add_link(edit so_far: Survey, entry: WalkEntry, move: Move) {
  target = file_trees.link_target_of(entry)
  so_far.links += 1

  parent = entry.relative_path[..entry.relative_path.size - entry.name.size]
  breakage = links.breakage(target, parent, move) else return
  (grade, size) = match breakage {
    :names_old_location(end) => (findings.Grade.link, end)
    :leads_out(end) => (findings.Grade.outward_link, end)
  }

  finding = Finding { grade, found: Match { offset: 0, size }, excerpt: target }
  so_far.entries.push(Entry { name: name_of(entry), findings: [finding] })
}

fn add_file(edit so_far: Survey, entry: WalkEntry, move: Move) {
  // The file is listed under its own name, and is only opened as a zip if that was asked for.
  claim if succeeds and not old so_far.opens_zips {
    any search_file(name, _, given) returned searched {
      name == name_of(entry)
        and given == move
        and is_plainly_listed(old so_far, so_far, name, searched, move)
    }
  }

  claim if succeeds and old so_far.opens_zips { zip_listing.add returned _ }
  claim so_far.keeps(old so_far)

  file = file_trees.open_entry(entry) else fail file_trees.error_at(entry, :missing)

  // If the file changes meanwhile, what was found is kept, and it's listed as a gap too.
  file.fail_if_changed(() => {
    var source = Source.plain(:file(file))
    if so_far.opens_zips {
      var allowance = zip_listing.Allowance {}
      zip_listing.add(edit so_far, name_of(entry), edit source, edit allowance, move)
    } else {
      listing.add_plain(edit so_far, name_of(entry), edit source, move)
    }

    so_far.files += 1
    so_far.bytes += file.size()
  })
}

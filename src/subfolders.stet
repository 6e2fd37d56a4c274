// The library's walk says nothing of a folder that has gone by its turn, or that it gives up on
// because it was moved. So this notes each folder's subfolders first, and checks them off.
import file_trees { WalkEntry }
import io
import system { FsError, OpenFile }
import unix { Metadata }

// There's a level for the surveyed folder, and for each that's been entered and not yet left.
pub type Subfolders { levels: List<Level> }

// `to_come` is in the reverse of the walk's order.
type Level { name: List<u8>, to_come: List<Subfolder> }

// `id` is none if it couldn't be looked up.
type Subfolder { name: List<u8>, id: Id? }

type Id { device: Int, inode: Int }

// A folder that the walk didn't search, or not all of it.
pub data Lost { path: List<u8>, reason: FsError = :missing }

pub fn Subfolders.new(top: io.Folder) -> Subfolders {
  to_come = subfolders_in(top.handle) catch reason { fail top.error("", reason) }
  Subfolders { levels: [Level { name: [], to_come }] }
}

// This has to come before the walk lists the folder.
pub fn Subfolders.enter(edit self, entry: WalkEntry) {
  to_come = match Disk.open(:below(entry.folder, concat([entry.name, "/"])), :read, :default) {
    :ok(folder) => subfolders_in(folder) catch reason { fail file_trees.error_at(entry, reason) }
    :failed(reason) => fail file_trees.error_at(entry, reason)
  }

  @levels.push(Level { name: entry.name, to_come })
}

// Returns the folders that the walk passed over on its way to this entry.
pub fn Subfolders.check_off(edit self, entry: WalkEntry) -> List<Lost> {
  if @levels.get(entry.depth) is some(level) and level.name == entry.name {
    // It's done with a folder that it entered. If it failed there, that covers all that's in it.
    lost = @finish_level(entry.depth)
    return if entry.event is :failed(_) { [] } else { lost }
  }

  var lost = @return_to(entry.depth - 1)
  while @levels[entry.depth - 1].to_come.last() is some(next) and next.name <= entry.name {
    if next.name != entry.name {
      lost.push(Lost { path: @path_of(next.name) })
    } else if is_replaced(next, entry) {
      lost.push(Lost { path: entry.relative_path, reason: :changed })
    }

    _ = @levels[entry.depth - 1].to_come.pop()
  }

  lost
}

// Returns the folders that the walk passed over after its last entry.
pub fn Subfolders.finish(take self) -> List<Lost> { @finish_level(0) }

fn Subfolders.finish_level(edit self, depth: Int) -> List<Lost> {
  var lost = @return_to(depth)
  for next in reverse @levels[depth].to_come { lost.push(Lost { path: @path_of(next.name) }) }
  @levels.truncate(depth)
  lost
}

// The walk gave up on any deeper levels, and the outermost stands for them all.
fn Subfolders.return_to(edit self, depth: Int) -> List<Lost> {
  abandoned = @levels.split_off(depth + 1)
  if abandoned.first() is some(level) { [Lost { path: @path_of(level.name) }] } else { [] }
}

// `name` is in the innermost level.
fn Subfolders.path_of(self, name: [u8]) -> List<u8> {
  (@levels[1..].map(level => level.name) + [copy name]).join("/".bytes)
}

fn is_replaced(expected: Subfolder, entry: WalkEntry) -> Bool {
  // A failure is listed anyway.
  if entry.event is not :found(:folder) { return entry.event is not :failed(_) }
  found = file_trees.metadata_of(entry) catch _ { return false }
  found.map(id_of) != expected.id
}

fn id_of(metadata: Metadata) -> Id { Id { device: metadata.device, inode: metadata.inode } }

// Some file systems list names without their kinds.
fn subfolders_in(folder: OpenFile) -> List<Subfolder> {
  entries = match FileInfo.read_folder(folder) {
    :ok(entries) => entries
    :failed(reason) => fail reason
  }

  var subfolders = List<Subfolder>()
  for entry in entries {
    if entry.kind is not :folder | :unknown { continue }
    match FileInfo.stat(folder.below(entry.name), false) {
      :ok(metadata) => if entry.kind is :folder or metadata.kind is :folder {
        subfolders.push(Subfolder { name: entry.name, id: id_of(metadata) })
      }
      :failed(_) => subfolders.push(Subfolder { name: entry.name, id: none })
    }
  }

  subfolders.sort_by(subfolder => subfolder.name[..])
  subfolders.reverse()
  subfolders
}

// Folders that are renamed or removed during a survey.
import file_details
import io
import sim
import system
import tasks
import server/scenarios { start_command, write_file }
import /src/main { with_app }
import ./surveys { in_short, survey }

type LeftBehind = nothing | empty_folder | file | link

fn rename_meanwhile(from: Str, left_behind: LeftBehind) {
  (path, renamed) = (system.any_path(from), system.any_path("{from}.new"))
  io.rename(path, renamed)
  match left_behind {
    :nothing => {}
    :empty_folder => io.make_folders(path)
    :file => io.save(path, "")
    :link => file_details.make_symlink("elsewhere", path)
  }
}

test "whenever a folder is renamed, what it holds is found or it's listed as not searched"
    with scenarios {
  (folder, left_behind) = (each("conf", "conf/site"), each(LeftBehind.all))
  operation = each(1..=90)
  with_app(() => {
    for name in ["a", "conf/a", "z"] { write_file("/data/app/{name}", "") }
    write_file("/data/app/conf/site/home", "/opt/app\n")
    ((_, listed), renamed) = sim.pause_at_file_operation(
      operation,
      1m,
      () => in_short(survey([], "--json")),
      _ => rename_meanwhile("/data/app/{folder}", left_behind),
    )

    if operation == 90 { expect renamed is none }  // So no operation was left out.
    gaps = listed.filter(line => line.starts_with("not_searched"))
    expect gaps == ["not_searched {folder}"]
      or (gaps == [] and listed.any(line => line.ends_with("/home 0+8")))
  })
}

test "folders that have gone are listed in their turn, just as files are" with scenarios {
  is_folder = each(false, true)
  names = ["c/d", "c/f", "c.d", "e"]
  with_app(() => {
    for name in ["a.jar", "c/e.jar", "d.jar"] { write_file("/data/app/{name}", "PK\u{3}\u{4}") }
    for name in names {
      write_file("/data/app/{name}{if is_folder { "/x" } else { "" }}", "")
    }

    write_file("/data/app/c/big", "")
    scenarios.main_host().edit_disk((edit disk) => { _ = disk.stall("/data/app/c/big") })
    process = start_command("/data/app --to /srv")
    _ = tasks.sleep(1s)
    for name in names { io.remove_tree(system.any_path("/data/app/{name}")) }
    scenarios.main_host().edit_disk((edit disk) => { _ = disk.stall(none) })
    expect process.wait_for_exit(1m) == 4
    (gone, compressed) = ("no such file or folder", "it's compressed, so unpack it and survey that")
    expect process.stdout().lines().filter(line => line.starts_with("  ")) == [
      "  a.jar: {compressed}",
      "  c/d: {gone}",
      "  c/e.jar: {compressed}",
      "  c/f: {gone}",
      "  c.d: {gone}",
      "  d.jar: {compressed}",
      "  e: {gone}",
    ]
  })
}

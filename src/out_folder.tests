// These tests save through the real main, on a simulated machine.
import server/scenarios {
  CommandResult, check_all_or_nothing, check_concurrent, main_host, read_file_bytes, run_command,
  write_file,
}
import ./main { build, inaccessible, with_tool }
import ./scenes/camera { heated_week, with_heater }

// On the simulated disk a user has just one group, so root stands in for a member of the operators'
// group.
const root = 0
const outsider = 1000
const colleague = 1001
const my_group = 100
const operators = 200

data Access { user: Int, group: Int, mode: Int }

const shared_folder = Access { user: root, group: operators, mode: 0o2770 }

type Mode = Int where 0 <= it <= 0o7777
type Umask = Int where 0 <= it <= 0o077

fn metadata_of(path: Path) -> unix.Metadata {
  main_host().run_function(() => file_details.metadata(path, follow: false))
    else panic("it's missing")
}

fn access_of(path: Path) -> Access {
  found = metadata_of(path)
  Access { user: found.user, group: found.group, mode: found.mode }
}

fn names_in(folder: Path) -> List<Text> {
  main_host().run_function(() => io.list(folder)).map(entry => entry.name)
}

fn cannot_keep(folder: Str) -> CommandResult {
  inaccessible(
    "{folder}: can't save the loads and keep this folder as it is: name a new folder inside it"
  )
}

// Root makes the folder, and then the scene runs as `me`.
fn with_out_folder(access: Access, me: Int = root, umask: Int = 0o027, scene: fn()) {
  with_tool(() => {
    main_host().run_function(() => {
      file_details.chmod(".", 0o777)
      file_details.make_folder("loads", 0o700)
      folder = io.Folder.open_to_edit("loads")
      file_details.set_metadata(folder, mode: access.mode, user: access.user, group: access.group)
      folder.sync()
    })

    main_host().edit_disk((edit disk) => {
      disk.user = me
      disk.group = my_group
      disk.default_umask = umask
    })

    scene()
  })
}

// The build may only be refused if the folder isn't mine to fill, or I'm not in its group.
fn expect_folder_kept(access: Access, me: Int, umask: Umask) {
  with_out_folder(access, me, umask, () => {
    before = metadata_of("loads")
    beside = names_in(".")
    built = run_command(build)
    expect access_of("loads") == access
    expect names_in(".") == beside

    is_member = me == root or access.group == my_group
    if access.user == me and access.mode & 0o700 == 0o700 and is_member {
      expect built.exit_code == 0
      main_host().run_function(() => file_details.append("loads/other", [], 0o666))
      for name in ["load-001.bin", "load-002.bin"] {
        expect access_of("loads/{name}") == access_of("loads/other")
      }
    } else {
      expect built == cannot_keep("loads") and metadata_of("loads") == before
    }
  })
}

test "older loads are never replaced" with scenarios {
  with_tool(() => {
    expect run_command(build).exit_code == 0
    before = read_file_bytes("loads/load-001.bin")
    expect run_command(build.replace("week", "short"))
      == inaccessible("loads: can't save the loads: it already exists")

    expect read_file_bytes("loads/load-001.bin") == before
  })
}

test "part of a week doesn't replace the whole week's loads" with scenarios {
  with_heater(heated_week, () => {
    expect run_command(build).exit_code == 0
    expect run_command(build + " --until 1500")
      == inaccessible("loads: can't save the loads: it already exists")
  })
}

test "whatever fails, there are all of the loads or none" with scenarios {
  with_tool(() => check_all_or_nothing(build))
}

test "two builds at once don't mix their loads" with scenarios {
  with_tool(() => check_concurrent(build, build.replace("week", "short"), busy: ["busy"]))
}

test "a shared folder stays shared, and the other operators can read its loads" with scenarios {
  with_out_folder(shared_folder, () => {
    expect run_command(build).exit_code == 0
    expect access_of("loads") == shared_folder
    expect access_of("loads/load-002.bin") == Access { ..shared_folder, mode: 0o640 }
  })
}

test "any folder keeps its rights, and its loads are like any new file there" (
  mode: Mode,
  umask: Umask,
  is_root: Bool,
  is_mine: Bool,
  is_my_group: Bool,
) with scenarios {
  me = if is_root { root } else { outsider }
  user = if is_mine { me } else { colleague }
  group = if is_my_group { my_group } else { operators }
  expect_folder_kept(Access { user, group, mode }, me, umask)
  expect_folder_kept(Access { user: me, group, mode: mode | 0o700 }, me, umask)
}

test "whatever fails, a shared folder stays shared, with all of the loads or none" with scenarios {
  with_out_folder(shared_folder, () => {
    built = simulate(() => run_command(build))
    expect access_of("loads") == shared_folder
    saved = names_in("loads")
    expect saved == ["load-001.bin", "load-002.bin"] or (saved.is_empty() and built.exit_code != 0)
    for name in saved { expect access_of("loads/{name}").group == operators }
  })
}

test "a build into a shared folder can be run again, whatever stopped it" with scenarios {
  with_out_folder(shared_folder, () => check_all_or_nothing(build))
}

test "two builds at once don't mix their loads in a shared folder" with scenarios {
  other = build.replace("week", "short")
  with_out_folder(shared_folder, () => check_concurrent(build, other, busy: ["busy"]))
}

test "what a killed build left behind isn't mistaken for this one's draft" with scenarios {
  with_out_folder(shared_folder, () => {
    // Remains that others may open are never cleared away.
    main_host().run_function(() => io.make_folders(".partial-tree-of-loads/.partial-tree-1"))
    if each(false, true) {
      write_file(".partial-tree-of-loads/.partial-tree-1/load-001.bin", "")
    }

    expect run_command(build).exit_code == 0 and access_of("loads") == shared_folder
  })
}

test "another user's folder is left alone, and I'm told what to do" with scenarios {
  theirs = Access { user: colleague, group: operators, mode: 0o777 }
  with_out_folder(theirs, me: each(root, outsider), () => {
    expect run_command(build) == cannot_keep("loads")
    expect access_of("loads") == theirs and read_file_bytes("loads/load-001.bin") is none
    expect run_command(build + "/new").exit_code == 0
  })
}

test "a folder that can't be replaced is left alone, and a new one inside it works" with scenarios {
  out = each("loads", "loads/.", "link")
  with_out_folder(shared_folder, () => {
    main_host().run_function(() => file_details.make_symlink("loads", at: "link"))
    if out == "loads" { main_host().edit_disk((edit disk) => disk.mount("loads")) }
    before = metadata_of("loads")
    expect run_command(build.replace("loads", out)) == cannot_keep(out)
    expect metadata_of("loads") == before
    expect run_command(build.replace("loads", "{out}/new")).exit_code == 0
  })
}

test "a folder that Linux calls busy, as it does a mount point, is refused in the same way"
    with scenarios {
  with_out_folder(shared_folder, () => {
    Fs.rename.answer_next(:failed(:busy))
    expect run_command(build) == cannot_keep("loads")
  })
}

test "a full disk isn't blamed on the folder" with scenarios {
  with_out_folder(shared_folder, () => {
    main_host().edit_disk((edit disk) => disk.free_bytes = 0)
    expect run_command(build) == inaccessible("loads: can't save the loads: the disk is full")
  })
}

test "an error in reading the folder's rights is only blamed on the folder if it's a refusal"
    with scenarios {
  with_out_folder(shared_folder, () => {
    FileInfo.get_attribute.answer_next(:failed(:denied))
    expect run_command(build) == cannot_keep("loads")
    FileInfo.get_attribute.answer_next(:failed(:busy))
    expect run_command(build) == inaccessible("loads: can't save the loads: it's busy")
  })
}

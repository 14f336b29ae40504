// A folder that already exists keeps its mode and group when `write` fills it.
import file_details
import io
import tasks
import server/scenarios { CommandResult, check_all_or_nothing, main_host, run_command }
import /src/main { with_example }
import ./write { count_saved_emails }

data Access { mode: Int, group: Int }

const team_access = Access { mode: 0o2770, group: 50 }

fn make_folder_with(access: Access) {
  main_host().run_function(() => {
    io.make_folders("out")
    file_details.chown("out", none, access.group)
    file_details.chmod("out", access.mode)
  })
}

// The sync keeps a power cut from undoing the test's own setup.
fn make_team_folder() {
  make_folder_with(team_access)
  main_host().run_function(() => io.sync("out"))
}

// From now on, commands are run by the folder's owner, who isn't root and is only in group 0.
fn give_folder_to_user() {
  main_host().run_function(() => file_details.chown("out", 1000, none))
  main_host().edit_disk(disk => { disk.user = 1000 })
}

fn names_in(path: Path) -> List<Text> { main_host().run_function(() => io.list_names(path)) }

fn access_of(path: Path) -> Access? {
  found = try main_host().run_function(() => file_details.metadata(path, follow: false))
  Access { mode: found.mode, group: found.group }
}

test "write keeps a team's folder open to the team" with scenarios {
  name: Text = each("out", "out/", "./out//")
  with_example(() => {
    make_team_folder()
    expect run_command("write survey.json {name}").exit_code == 0
    expect count_saved_emails() == 3
    expect names_in("out").size == 3
    expect access_of("out") == team_access
    expect access_of("out/summary.eml") == Access { mode: 0o644, group: team_access.group }
  })
}

type Mode = Int where 0 <= it <= 0o7777

test "a folder keeps its mode and group, or is refused" (
  drawn: Mode,
  is_open: Bool,
  is_root: Bool,
  is_own_group: Bool,
) with scenarios {
  mode = if is_open { drawn | 0o700 } else { drawn }
  access = Access { mode, group: if is_own_group { 0 } else { 50 } }
  with_example(() => {
    make_folder_with(access)
    if not is_root { give_folder_to_user() }
    before = names_in(".")
    written = run_command("write survey.json out")
    expect access_of("out") == access

    // The user has to be able to fill the folder, and to give a new one its group.
    can_keep = mode & 0o700 == 0o700 and (is_root or is_own_group)
    expect (written.exit_code, count_saved_emails()) == if can_keep { (0, 3) } else { (3, 0) }
    expect names_in(".") == before
  })
}

test "write says so if it can't keep a folder's group" with scenarios {
  with_example(() => {
    make_team_folder()
    give_folder_to_user()
    expect run_command("write survey.json out") == CommandResult {
      exit_code: 3,
      stderr: "make-ready: can't make the folder out: its mode and group can't be kept: access is denied\n",
    }
  })
}

test "a folder that exists is refused if its name has more than 238 bytes" with scenarios {
  (size, exists, exit_code) = each((238, true, 0), (239, true, 3), (239, false, 0))
  name = "a".repeat(size)
  with_example(() => {
    if exists { main_host().run_function(() => io.make_folders("./{name}")) }
    expect run_command("write survey.json {name}").exit_code == exit_code
    expect names_in("./{name}").size == if exit_code == 0 { 3 } else { 0 }
  })
}

test "write fills a folder on a disk whose modes can't be set" with scenarios {
  with_example(() => {
    main_host().edit_disk(disk => { disk.fixed_mode = 0o777 })
    main_host().run_function(() => io.make_folders("out"))
    expect run_command("write survey.json out").exit_code == 0
    expect count_saved_emails() == 3
  })
}

test "whatever fails, a folder keeps its mode and group, with every email or none" with scenarios {
  with_example(() => {
    make_team_folder()
    written = simulate(() => run_command("write survey.json out"))
    expect access_of("out") == team_access
    saved = count_saved_emails()
    expect saved == 3 or (saved == 0 and written.exit_code != 0)
  })
}

test "a write that's cut short leaves the folder for the next one to fill" with scenarios {
  with_example(() => {
    make_team_folder()
    check_all_or_nothing("write survey.json out")
  })
}

test "of two writes to a team's folder at once, one succeeds and it stays the team's"
    with scenarios {
  with_example(() => {
    make_team_folder()
    codes = simulate(only: [], () => {
      tasks.map_index(2, _ => run_command("write survey.json out").exit_code)
    })

    expect codes.sorted() == [0, 3]
    expect count_saved_emails() == 3
    expect access_of("out") == team_access
  })
}

// Runs the real main on a simulated machine. The tests in command/ use these helpers, and have a
// file for each subject.
import file_details
import system
import server/scenarios { CommandResult, main_host, run_command, write_file }
import ./fixtures { noise, photo, whole_dxf, whole_pdf }

pub fn with_tool(scene: fn()) { scenarios.run(main, autostart: false, scene) }

pub fn with_tool_in_zone(time_zone: Str, scene: fn()) {
  scenarios.run(main, autostart: false, settings: ["TZ={time_zone}"], scene)
}

// Runs the command once for each of its calls to the disk, with just that call failing. Returns the
// results that differ from a complete survey's, each of which has to say that it's incomplete.
pub fn fail_each_call(command: Str) -> List<CommandResult> {
  complete = run_command(command)
  var results = List<CommandResult>(), calls_before = 0
  loop {
    main_host().edit_disk(disk => { disk.failing_calls = [calls_before] })
    result = run_command(command)
    if not main_host().edit_disk(disk => disk.failing_calls.is_empty()) { break }
    calls_before += 1

    // A few calls don't read any of the user's files, such as the one for the time zone.
    if result == complete { continue }
    expect result.exit_code == 2
    expect result.stdout.ends_with("The survey is incomplete: 1 couldn't be read.\n")
    results.push(result)
  }

  main_host().edit_disk(disk => disk.failing_calls.clear())  // The last one was never reached.
  results
}

pub fn listed_lines(result: CommandResult) -> List<Text> {
  result.stdout.lines().filter(line => line.ends_with(" bytes)")).map(line => copy line.trim())
}

pub fn write_at(minute: Int, path: Path, contents: [u8]) {
  write_file(path.display(), contents)
  time = system.FileTime.from_seconds(1_790_000_000 + minute * 60)
  main_host().run_function(() => file_details.set_times(path, time, time))
}

pub fn mount(folder: Str) {
  main_host().edit_disk(disk => {
    disk.folders[folder] = true
    disk.mount(folder)
  })
}

pub fn write_photos(folder: Str, ending: [u8] = [0xff, 0xd9]) {
  for n in 1..=3 {
    write_file("{folder}/whole{n}.jpg", photo(n, 3000 + n, ending))
  }
}

pub fn write_small_pdfs(count: Int = 3) {
  for n in 0..count { write_file("job/{n}.pdf", whole_pdf(100 + n, 150 + 21 * n)) }
}

pub fn write_whole_dxfs() {
  for n, name in ["ash", "elm", "oak", "yew"] {
    write_file("jobs/{name}.dxf", whole_dxf(100 + n, 300 + 111 * n))
  }
}

pub fn write_whole_dwgs(count: Int) {
  for n in 0..count {
    write_at(0, "jobs/whole{n}.dwg", concat(["AC1032", [0, 0], noise(n, 293 + 116 * n)]))
  }
}

test "a wrong command line is refused" with scenarios {
  with_tool(() => {
    write_file("plan.dwg", "plan")
    expect run_command("").exit_code == 2
    expect run_command("plan.dwg")
      == CommandResult { exit_code: 2, stderr: "ceiling: \"plan.dwg\": it isn't a folder\n" }
    expect run_command("jobs")
      == CommandResult { exit_code: 2, stderr: "ceiling: \"jobs\": no such file or folder\n" }
    expect run_command("--help").stdout.contains("usage")
  })
}

test "a file among the folders is refused, and there's no report on the others" with scenarios {
  with_tool(() => {
    write_file("jobs/site.dwg", "AC1032 site\n")
    write_file("plan.dwg", "AC1032 plan\n")
    expect run_command("jobs plan.dwg")
      == CommandResult { exit_code: 2, stderr: "ceiling: \"plan.dwg\": it isn't a folder\n" }
  })
}

test "--only refuses a name that can't be a kind" with scenarios {
  with_tool(() => {
    write_whole_dxfs()
    only = each("--only dxf,tar.gz", "--only=", "--only dxf,", "--only dxf --only a/b")
    result = run_command("{only} jobs")
    expect result.exit_code == 2 and result.stdout == ""
    expect result.stderr.starts_with("ceiling: --only takes extensions")
  })
}

// These tests run the real main on a simulated machine.
import json
import tasks
import extra/tui
import server/scenarios {
  CommandResult, HostProcess, becomes_true, main_host, read_file, read_file_bytes, remove_file,
  run_command, set_disk_fault, start_command, write_file,
}
import ./plans { Job, Room }
import ./samples { job, plan_of }
import ./screens { Screen }

fn small_plan() -> Plan { plan_of([[job("plumber"), job("tiler")], [job("tiler")]]) }

fn with_plan(scene: fn()) {
  contents = storage.encode(small_plan())
  scenarios.run(main, autostart: false, files: [("plan.json", contents.bytes)], scene)
}

// All that the program has written, as a terminal of this size would show it.
fn terminal_text(process: HostProcess, columns: Size, rows: Size) -> Text {
  var pane = tui.Pane.new(columns, rows, 0)
  _ = pane.push(process.terminal_output().bytes)
  pane.frame(0).text()
}

fn screen(process: HostProcess) -> Text { terminal_text(process, 80, 24) }

// What's left once the full screen has closed, on a terminal that has room for a printed plan.
fn parting_words(process: HostProcess) -> Text { terminal_text(process, 100, 300).trim() }

// Types the keys, and waits for the screen to show the text.
fn press(process: HostProcess, keys: Str, expected: Str) {
  process.type_text(keys)
  expect becomes_true(5s, () => screen(process).contains(expected))
}

fn open_screen(file: Str) -> HostProcess {
  process = start_command(file, has_terminal: true)
  press(process, "", "sink")
  process
}

test "q quits, and Ctrl-C isn't a success" with scenarios {
  (key, code) = each(("q", 0), ("\x03", 130))
  with_plan(() => {
    process = open_screen("plan.json")
    press(process, "", "3 visits")
    process.type_text(key)
    expect process.wait_for_exit(5s) == code
  })
}

test "the booking lists are printed for every trade, or for one" with scenarios {
  plumber = "PLUMBER: 1 visit, 1 day of work\n  Visit 1: Mon 11 Jan 2027\n"
    + "    Mon 11 Jan  Room 1: plumber's job\n"
  with_plan(() => {
    expect run_command("plan.json --print").stdout.starts_with("{plumber}\nTILER: 2 visits")
    expect run_command("plan.json --trade Plumber") == CommandResult { stdout: plumber }
    expect run_command("plan.json --trade roofer") == CommandResult {
      exit_code: 1,
      stderr: "visits: no job is for roofer. The plan's trades are: plumber, tiler\n",
    }

    expect run_command("other.json --print")
      == CommandResult { exit_code: 1, stderr: "visits: there's no such plan to print\n" }
  })
}

test "a file that isn't a plan, or has a circle, is refused" with scenarios {
  (plumber, tiler) = (job("plumber", tie: 1), job("tiler", tie: 2))
  (contents, reason) = each(
    (Text("shopping list"), "can't read the plan"),
    (storage.encode(plan_of([[plumber, tiler], [tiler, plumber]])), "└─ the first job again"),
  )
  with_plan(() => {
    write_file("plan.json", contents)
    ended = run_command("plan.json")
    expect ended.exit_code == 1 and ended.stderr.contains(reason)
  })
}

test "a file's circle is shown, whatever is booked" with scenarios {
  pipes = Job { name: "Pipes", trade: "plumber", tie: 1 }
  skim = Job { name: "Skim", trade: "plasterer", tie: 2 }
  booked: time.Date? = each(none, time.Date { year: 2027, month: 6, day: 1 }, samples.start)
  contents = storage.encode(Plan {
    start: samples.start,
    rooms: [
      Room {
        name: "Kitchen",
        jobs: [pipes, skim, Job { name: "Paint", trade: "painter", booked }],
      },
      Room { name: "Bathroom", jobs: [skim, pipes] },
    ],
  })

  stderr = """
    visits: the plan in that file can't be carried out
    These visits would wait for each other
    ┌▶ Bathroom: Skim (plasterer) comes before
    │  Bathroom: Pipes (plumber) shares a visit with
    │  Kitchen: Pipes (plumber) comes before
    │  Kitchen: Skim (plasterer) shares a visit with
    └─ the first job again

    """
  with_plan(() => {
    write_file("plan.json", contents)
    ended = run_command(each("plan.json", "plan.json --print"))
    expect ended == CommandResult { exit_code: 1, stderr } and read_file("plan.json") == contents
  })
}

test "a file that ties two trades into a circle is refused for the circle" with scenarios {
  var plan = samples.skim_doors_and_paint()
  plan.tie(samples.at(0, 0), samples.at(0, 2))
  with_plan(() => {
    write_file("plan.json", storage.encode(plan))
    ended = run_command(each("plan.json", "plan.json --print"))
    expect ended.exit_code == 1 and ended.stderr.contains("A visit would wait for itself")
  })
}

test "a file that ties several trades names the leftmost job, and the first that differs"
    with scenarios {
  tile = Job { name: "Tile", trade: "tiler", tie: 1 }
  fit_shower = Job { name: "Fit shower", trade: "plumber", shower: :fits, tie: 1 }
  contents = storage.encode(Plan {
    start: samples.start,
    rooms: [
      Room { name: "Kitchen", jobs: [tile] },
      Room { name: "Hall", jobs: [tile] },
      Room { name: "Bathroom", jobs: [fit_shower] },
      Room { name: "Loft", jobs: [Job { name: "Paint", trade: "painter", tie: 1 }] },
    ],
  })

  stderr = """
    visits: the plan in that file can't be carried out
    Different trades can't share a visit
    Kitchen: Tile (tiler)
    Bathroom: Fit shower (plumber)

    """
  with_plan(() => {
    write_file("plan.json", contents)
    expect run_command("plan.json --print") == CommandResult { exit_code: 1, stderr }
  })
}

test "it says so if there's no terminal" with scenarios {
  with_plan(() => {
    ended = run_command("plan.json")
    expect ended.exit_code == 1 and ended.stderr.contains("can't use the terminal")
  })
}

fn has_job_for(file: Str, trade: Str) -> Bool {
  run_command("{file} --trade {trade}").exit_code == 0
}

test "a new plan is kept, however the program is stopped" with scenarios {
  way = each("q", "Ctrl-C", "SIGTERM", "SIGKILL")
  with_plan(() => {
    process = open_screen("new.json")
    press(process, "rLoft\raSlates\troofer\r", "1 visit · done Mon")
    match way {
      "q" => process.type_text("q")
      "Ctrl-C" => process.type_text("\x03")
      "SIGTERM" => process.signal(:term)
      else => process.signal(:kill)
    }

    expect process.wait_for_exit(10s) is not none and has_job_for("new.json", "roofer")
  })
}

test "of two copies that edit one plan at once, one saves and the other says it can't"
    with scenarios {
  with_plan(() => {
    (first, second) = (open_screen("plan.json"), open_screen("plan.json"))
    first.type_text("aSlates\troofer\rq")
    second.type_text("aPanes\tglazier\rq")
    codes = [first.wait_for_exit(10s), second.wait_for_exit(10s)]
    expect codes == [0, 1] or codes == [1, 0]

    (loser, kept, lost) = if codes[0] == 0 {
      (second, "roofer", "glazier")
    } else {
      (first, "glazier", "roofer")
    }

    expect has_job_for("plan.json", kept) and not has_job_for("plan.json", lost)
    expect loser.terminal_output().contains("\"trade\": \"{lost}\"")
    expect loser.terminal_output().contains("something else has changed the file")
  })
}

test "a full disk is reported, and the plan is saved once there's room" with scenarios {
  with_plan(() => {
    process = open_screen("plan.json")
    main_host().edit_disk(disk => disk.free_bytes = 0)
    press(process, "aSlates\troofer\r", "Not saved")
    main_host().edit_disk(disk => disk.free_bytes = 1 << 20)
    expect becomes_true(5s, () => not screen(process).contains("Not saved"))
    expect has_job_for("plan.json", "roofer")
  })
}

test "p leaves the booking lists on the terminal" with scenarios {
  with_plan(() => {
    process = open_screen("plan.json")
    process.type_text("c4p")
    expect process.wait_for_exit(5s) == 0
    expect screen(process).contains("TILER: 1 visit, 2 days of work")
  })
}

const house: [u8] = embed "../examples/house.json"

test "the sample house combines as the README says" with scenarios {
  with_plan(() => {
    write_file("house.json", house)
    process = open_screen("house.json")
    press(process, "c", "Combined 21 visits into 10")
    expect screen(process).contains("There's a working sink every day.")
    press(process, "lH", "Moved Bathroom left: 1 fewer day without a shower")
  })
}

test "the README's example prints what it shows" with scenarios {
  stdout = """
    TILER: 2 visits, 5 days of work
      Visit 5: Wed 27 Jan – Mon 1 Feb 2027
        Wed 27 Jan – Fri 29 Jan  Bathroom: Tile
        Mon 1 Feb                Cloakroom: Tile floor
      Visit 9: Fri 5 Feb 2027
        Fri 5 Feb  Kitchen: Tile splashback

    """
  with_plan(() => {
    write_file("house.json", house)
    process = open_screen("house.json")
    press(process, "c", "into 10: 1 fewer day without a sink, finishes 7 days later.")
    process.type_text("q")
    expect process.wait_for_exit(5s) == 0
    expect run_command("house.json --trade tiler") == CommandResult { stdout }
  })
}

test "a file with a booking that can't be kept is refused by name, and left as it is"
    with scenarios {
  contents = storage.encode(samples.small_refit([(samples.tile, 15)]))
  with_plan(() => {
    write_file("plan.json", contents)
    ended = run_command(each("plan.json", "plan.json --print"))
    expect ended.exit_code == 1 and ended.stdout.is_empty() and read_file("plan.json") == contents
    expect ended.stderr.contains("The tiler's visit (Bathroom: Tile) can't start on Fri 15 Jan")
  })
}

test "a booking is saved and printed, and can be released when the plan is opened again"
    with scenarios {
  contents = storage.encode(samples.small_refit())
  with_plan(() => {
    write_file("plan.json", contents)
    first = open_screen("plan.json")
    press(first, "jjb\x152027-01-25\r", "Booked: 7 more days without a shower")
    first.type_text("q")
    expect first.wait_for_exit(5s) == 0
    expect run_command("plan.json --trade tiler").stdout
      .contains("  Visit 6: Mon 25 Jan – Tue 26 Jan 2027 (booked)\n")

    second = open_screen("plan.json")
    press(second, "jjB", "Released: 7 fewer days without a shower")
    second.type_text("q")
    expect second.wait_for_exit(5s) == 0 and read_file("plan.json") == contents
  })
}

test "neither a refused booking nor a change that's still waiting reaches the file" with scenarios {
  contents = storage.encode(samples.small_refit([(samples.tile, 18)]))
  (keys, expected) = each(("jjb\x152027-01-15\r", "Refused"), ("jjx", "would break 1 booking"))
  with_plan(() => {
    write_file("plan.json", contents)
    process = open_screen("plan.json")
    press(process, keys, expected)
    _ = tasks.sleep(retry_interval * 2)
    process.type_text("\x03")
    expect process.wait_for_exit(5s) == 130 and read_file("plan.json") == contents
  })
}

test "a moved room is still there when the plan is opened again" with scenarios {
  with_plan(() => {
    write_file("plan.json", storage.encode(samples.kitchen_first()))
    first = open_screen("plan.json")
    first.type_text("jjLq")
    expect first.wait_for_exit(5s) == 0

    shown = screen(open_screen("plan.json"))
    expect shown.cut_text("Kitchen").0.contains("Bathroom") and shown.contains("done Thu 21 Jan")
  })
}

test "H and L make no file for a new plan" with scenarios {
  with_plan(() => {
    process = open_screen("new.json")
    process.type_text("HLq")
    expect process.wait_for_exit(5s) == 0 and read_file("new.json") is none
  })
}

// Combines the sample house and books a visit. Returns the process, and the file once that's saved.
fn combine_and_book() -> (HostProcess, Text) {
  write_file("house.json", house)
  process = open_screen("house.json")
  press(process, "cb\r", "Booked")
  expect becomes_true(5s, () => read_file("house.json") is some(text) and text.contains("booked"))
  (process, read_file("house.json") else panic("it was just read"))
}

const changed_elsewhere = "something else has changed the file"

test "if an editor writes its old copy over my saved plan, q prints the plan" with scenarios {
  with_plan(() => {
    (process, saved) = combine_and_book()
    write_file("house.json", house)
    process.type_text("q")
    expect process.wait_for_exit(5s) == 1 and read_file_bytes("house.json") == house
    expect parting_words(process).starts_with(saved)
    expect parting_words(process).ends_with(changed_elsewhere)
  })
}

test "the screen says so too, in time for me to read it before I close the terminal"
    with scenarios {
  with_plan(() => {
    process = open_screen("plan.json")
    press(process, "b\r", "Booked")
    write_file("plan.json", house)
    press(process, "", "Not saved: {changed_elsewhere}")
    expect read_file_bytes("plan.json") == house

    remove_file("plan.json")
    expect becomes_true(5s, () => not screen(process).contains("Not saved"))
    expect read_file("plan.json") is some(text) and text.contains("booked")
  })
}

test "q writes a deleted file again, and leaves one that's only spaced differently" with scenarios {
  is_deleted = each(true, false)
  with_plan(() => {
    (process, saved) = combine_and_book()
    respaced = saved.replace("\n", " ")
    if is_deleted { remove_file("house.json") } else { write_file("house.json", respaced) }
    process.type_text("q")
    expect process.wait_for_exit(5s) == 0 and parting_words(process) == ""
    expect read_file("house.json") == if is_deleted { saved } else { respaced }
  })
}

test "after a second copy has changed the plan, p prints no old dates, and q is quiet"
    with scenarios {
  (keys, code, words) = each(
    ("4p", 1, "visits: the booking lists aren't printed: {changed_elsewhere}"),
    ("q", 0, Text()),
  )
  with_plan(() => {
    write_file("house.json", house)
    (first, second) = (open_screen("house.json"), open_screen("house.json"))
    second.type_text("cq")
    expect second.wait_for_exit(5s) == 0
    first.type_text(keys)
    expect first.wait_for_exit(5s) == code and parting_words(first) == words
    expect screen(open_screen("house.json")).contains("10 visits")
  })
}

type OutsideChange = old_copy | other_plan | own_plan_respaced | not_a_plan | deleted
type Exit = quit | print | ctrl_c | hangup | term

fn plan_in(file: Str) -> Plan? { json.try_decode<Plan>(try read_file(file)) }

// A running program, and a twin with no file that's given the same keys.
data Sitting { process: HostProcess, twin: Screen, has_changed: Bool = false }

fn Sitting.open() -> Sitting {
  Sitting { process: open_screen("plan.json"), twin: Screen.new(small_plan()) }
}

fn Sitting.type_keys(edit self, keys: Str) {
  before = copy @twin.plan()
  @process.type_text(keys)
  _ = @twin.press(keys)
  if @twin.plan() != before { @has_changed = true }
}

// Returns the exit code that's usual for it.
fn Sitting.leave(self, way: Exit) -> Int {
  match way {
    :quit => @process.type_text("q")
    :print => @process.type_text("4p")
    :ctrl_c => @process.type_text("\x03")
    :hangup => @process.signal(:hup)
    :term => @process.signal(:term)
  }

  match way {
    :quit | :print => 0
    :ctrl_c => 130
    :hangup => 129
    :term => 143
  }
}

fn Sitting.suffer(self, outside: OutsideChange) {
  match outside {
    :old_copy => write_file("plan.json", storage.encode(small_plan()))
    :other_plan => write_file("plan.json", storage.encode(plan_of([])))
    :own_plan_respaced => write_file("plan.json", json.encode(@twin.plan()))
    :not_a_plan => write_file("plan.json", "")
    :deleted => remove_file("plan.json")
  }
}

test "whatever happens to the file, it ends with my changes in it, or I'm told" with scenarios {
  set_time_limit(120s)
  (keys, outside, way) = (each("", "x", "xu"), each(OutsideChange.all), each(Exit.all))
  with_plan(() => {
    var sitting = Sitting.open()
    for key in keys.chars {
      sitting.type_keys("{key}")
      _ = tasks.sleep(300ms)
    }

    sitting.suffer(outside)
    (mine, held) = (sitting.twin.plan(), read_file("plan.json"))
    is_replaced = held is not none and plan_in("plan.json") != mine
    usual_code = sitting.leave(way)
    (code, words) = (sitting.process.wait_for_exit(5s), parting_words(sitting.process))
    if held is none and sitting.has_changed {
      expect plan_in("plan.json") == mine
    } else {
      expect read_file("plan.json") == held
    }

    is_warned = is_replaced and (sitting.has_changed or way is :print)
    expect code == if is_warned { 1 } else { usual_code }
    expect words.ends_with(changed_elsewhere) == is_warned
    expect words.starts_with(storage.encode(mine)) == (is_replaced and sitting.has_changed)
    expect words.contains("TILER") == (way is :print and not is_warned)
    expect words.is_empty() == (way is not :print and not is_warned)
  })
}

// Returns the moment that the screen is like the twin's. `becomes_true` looks too seldom for that.
fn Sitting.catch_up(edit self) {
  shown = @twin.press("")
  for _ in 0..100 {
    if screen(@process) == shown { return }
    _ = tasks.sleep(20ms)
  }

  expect screen(@process) == shown
}

// The slow disk leaves time to be killed in, if the screen were to get ahead of the file.
test "every kind of change is in the file by the time that the screen shows it" with scenarios {
  (earlier_keys, keys) = each(
    ("", "aSlates\troofer\r"),
    ("", "e again\r"),
    ("", "x"),
    ("", "J"),
    ("", "rLoft\r"),
    ("", "R upstairs\r"),
    ("", "X"),
    ("", "L"),
    ("", "d\x152027-02-01\r"),
    ("", "jtl\r"),
    ("", "3\r"),
    ("", "c"),
    ("", "b\r"),
    ("cj", "T"),
    ("b\r", "B"),
    ("b\rx", "\r"),
    ("x", "u"),
  )
  with_plan(() => {
    var sitting = Sitting.open()
    sitting.type_keys(earlier_keys)
    _ = tasks.sleep(1s)
    set_disk_fault(:slow(100ms), optional: true, checks_next_run: false)

    before = plan_in("plan.json")
    sitting.type_keys(keys)
    sitting.catch_up()
    sitting.process.signal(:kill)
    expect sitting.process.wait_for_exit(5s) is not none
    expect plan_in("plan.json") == sitting.twin.plan() and before != sitting.twin.plan()
  })
}

import system { FakeDisk }
import ./samples { DrawnPlan, job, plan_of }

with Fs, Disk, FileInfo, FileControl = FakeDisk.new()

// If there's no file, it has a plan that no test saves.
fn open() -> PlanFile {
  PlanFile.open("plan.json", if_missing: plan_of([[job("roofer")]]))
}

fn saved() -> Plan { open().plan }

fn with_job(fields: Str) -> Text {
  `{"start":"2027-01-11","rooms":[{"name":"Hall","jobs":[{` + fields + "}]}]}"
}

test "a plan reads back as it was saved" (drawn: DrawnPlan) {
  expect decode(encode(drawn.plan())) == drawn.plan()
}

test "a file that's written by hand needs only names and trades" {
  expect decode(with_job(`"name":"Paint","trade":" Painter"`)).rooms[0].jobs
    == [plans.Job { name: "Paint", trade: "painter" }]
}

test "a booking is saved as a date, and a job that has none is saved as it always was" {
  booked = decode(with_job(`"name":"Paint","trade":"painter","booked":"2027-01-25"`))
  expect booked.rooms[0].jobs[0].booked_day() == samples.january(25)
  expect decode(encode(booked)) == booked and encode(booked).contains(`"booked": "2027-01-25"`)
  expect not encode(samples.small_refit()).contains("booked")
}

test "a blank, a number out of range or a misspelled field is refused" {
  fields = each(
    `"name":" ","trade":"a"`,
    `"name":"a","trade":""`,
    `"name":"a","trade":"` + "\u{a0}\"",
    `"name":"a","trade":"a","work_days":0`,
    `"name":"a","trade":"a","drying_days":-1`,
    `"name":"a","trade":"a","drying":3`,
    `"name":"a","trade":"a","booked":"2027-02-30"`,
  )
  expect decode(with_job(fields)) fails json.Error { .. }
}

test "a save doesn't overwrite someone else's" {
  var mine = open(), theirs = open()
  theirs.write(plan_of([[job("tiler")]]))
  expect mine.write(plan_of([[]])) fails ChangedElsewhere {}
  expect saved() == plan_of([[job("tiler")]])
}

test "a save goes ahead if the file has the old plan or the new one, however it's spaced" {
  (before, after) = (plan_of([]), plan_of([[]]))
  var file = open()
  file.write(before)
  io.save("plan.json", json.encode(each(before, after)))
  file.write(after)
  expect saved() == after
}

test "a save that fails at any point doesn't stop the next one" {
  var file = open()
  file.write(plan_of([]))
  Fs.failing_changes = [each(0..10)]
  file.write(plan_of([[]])) catch io.Error(_) {}
  Fs.failing_changes = []
  file.write(plan_of([[], []]))
  expect saved() == plan_of([[], []])
}

test "a power cut leaves the old plan or the new one" {
  var file = open(), was_saved = true
  file.write(plan_of([]))
  Disk.power_loss_after = each(0..10)
  file.write(plan_of([[]])) catch io.Error(_) { was_saved = false }
  Disk.restart(each(0..10))
  expect saved() == plan_of([[]]) or (not was_saved and saved() == plan_of([]))
}

test "a file is untouched until the plan changes, and is then kept even if that's undone" {
  var file = open()
  first = copy file.plan
  file.keep(first)
  expect file.status == :untouched and not io.exists("plan.json")

  file.keep(plan_of([]))
  file.keep(first)
  io.save("plan.json", "shopping list")
  file.keep(first)
  expect file.status == :unsaved("something else has changed the file")

  io.remove("plan.json")
  file.keep(first)
  expect file.status == :saved and io.read_text("plan.json") == encode(first)
}

test "a new plan isn't replaced by a file that turns up with the same one" {
  file = open()
  file.check_not_replaced()
  io.save("plan.json", json.encode(file.plan))
  file.check_not_replaced()
  io.save("plan.json", encode(plan_of([])))
  expect file.check_not_replaced() fails ChangedElsewhere {}
}

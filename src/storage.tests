import system { FakeDisk }
import ./samples { DrawnPlan, job, plan_of }

with Fs, Disk, FileInfo, FileControl = FakeDisk.new()

fn saved() -> Plan? { open("plan.json").1 }

fn with_job(fields: Str) -> Text {
  `{"start":"2027-01-11","rooms":[{"name":"Hall","jobs":[{` + fields + "}]}]}"
}

test "a plan reads back as it was saved" (drawn: DrawnPlan) {
  expect decode(encode(drawn.plan())) == drawn.plan()
}

test "a file that's written by hand needs only names and trades" {
  expect decode(with_job(`"name":"Paint","trade":" Painter"`)).rooms[0].jobs
    == [plans.Job { name: "Paint", trade: "painter" }]
}

test "a booking is saved as a date, and a job that has none is saved as it always was" {
  booked = decode(with_job(`"name":"Paint","trade":"painter","booked":"2027-01-25"`))
  expect booked.rooms[0].jobs[0].booked_day() == samples.january(25)
  expect decode(encode(booked)) == booked and encode(booked).contains(`"booked": "2027-01-25"`)
  expect not encode(samples.small_refit()).contains("booked")
}

test "a blank, a number out of range or a misspelled field is refused" {
  fields = each(
    `"name":" ","trade":"a"`,
    `"name":"a","trade":""`,
    `"name":"a","trade":"` + "\u{a0}\"",
    `"name":"a","trade":"a","work_days":0`,
    `"name":"a","trade":"a","drying_days":-1`,
    `"name":"a","trade":"a","drying":3`,
    `"name":"a","trade":"a","booked":"2027-02-30"`,
  )
  expect decode(with_job(fields)) fails json.Error { .. }
}

test "a save doesn't overwrite someone else's" {
  var mine = open("plan.json").0, theirs = open("plan.json").0
  theirs.save("plan.json", plan_of([[job("tiler")]]))
  expect mine.save("plan.json", plan_of([[]])) fails ChangedElsewhere {}
  expect saved() == plan_of([[job("tiler")]])
}

test "a save goes ahead if the file has the old plan or the new one, however it's spaced" {
  (before, after) = (plan_of([]), plan_of([[]]))
  var file = open("plan.json").0
  file.save("plan.json", before)
  io.save("plan.json", json.encode(each(before, after)))
  file.save("plan.json", after)
  expect saved() == after
}

test "a save that fails at any point doesn't stop the next one" {
  var file = open("plan.json").0
  file.save("plan.json", plan_of([]))
  Fs.failing_changes = [each(0..10)]
  file.save("plan.json", plan_of([[]])) catch io.Error(_) {}
  Fs.failing_changes = []
  file.save("plan.json", plan_of([[], []]))
  expect saved() == plan_of([[], []])
}

test "a power cut leaves the old plan or the new one" {
  var file = open("plan.json").0, was_saved = true
  file.save("plan.json", plan_of([]))
  Disk.power_loss_after = each(0..10)
  file.save("plan.json", plan_of([[]])) catch io.Error(_) { was_saved = false }
  Disk.restart(each(0..10))
  expect saved() == plan_of([[]]) or (not was_saved and saved() == plan_of([]))
}

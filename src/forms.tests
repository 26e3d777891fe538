test "a job needs only a name and a trade" {
  expect JobForm { name: " Paint ", trade: "Painter" }.job()
    == Job { name: "Paint", trade: "painter" }
}

test "a form that isn't touched gives back the same job" {
  job = Job {
    name: "Fit",
    trade: "plumber",
    work_days: 2,
    drying_days: 3,
    sink: each(Effect.all),
    shower: each(Effect.all),
  }

  expect JobForm.of(job).job() == job
}

test "a mistake names its field" {
  form = JobForm { name: "Paint", trade: "painter" }
  number = each("-1", "1.5", "two", "99999999", "99999999999999999999")
  expect JobForm { ..form, name: " " }.job() fails Mistake { field: "name", .. }
  expect JobForm { ..form, trade: "" }.job() fails Mistake { field: "trade", .. }
  expect JobForm { ..form, work_days: "0" }.job() fails Mistake { field: "work", .. }
  expect JobForm { ..form, work_days: number }.job() fails Mistake { field: "work", .. }
  expect JobForm { ..form, drying_days: number }.job() fails Mistake { field: "drying", .. }
  expect RoomForm {}.room() fails Mistake { field: "name", .. }
  expect parse_date("2027-02-29") fails Mistake { field: "date", .. }
}

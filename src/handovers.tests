import ./plans { Job }
import ./samples { at, date, january, job, plan_of }

fn two_bathrooms() -> Plan {
  refit: List<Job> = [
    job("painter"),
    Job { ..job("plumber"), shower: :removes },
    job("tiler"),
    Job { ..job("plumber"), shower: :fits },
    job("painter"),
  ]
  var plan = plan_of([refit, refit])
  for edit room in plan.rooms { room.has_shower = true }
  plan
}

fn pairs(plan: Plan) -> List<(Place, Place)> {
  find(plan, :shower).map(tie => (tie.one, tie.other))
}

test "either room may go first, and the closest ties are listed first" {
  expect pairs(two_bathrooms())
    == [(at(0, 3), at(1, 1)), (at(1, 3), at(0, 1)), (at(0, 4), at(1, 0)), (at(1, 4), at(0, 0))]
  expect find(two_bathrooms(), :sink).is_empty()
}

test "a room that has no shower yet can only go first" {
  var plan = two_bathrooms()
  plan.rooms[1].has_shower = false
  expect pairs(plan) == [(at(1, 3), at(0, 1)), (at(1, 4), at(0, 0))]
}

test "a booked job is in no handover" {
  var plan = two_bathrooms()
  plan.book([at(0, 1)], date(january(12)))
  plan.book([at(0, 4)], date(january(25)))
  expect pairs(plan) == [(at(0, 3), at(1, 1)), (at(1, 4), at(0, 0))]
}

test "none is needed while another room keeps its shower" {
  var plan = two_bathrooms()
  plan.rooms.push(Room { name: "Annex", has_shower: true })
  expect pairs(plan).is_empty()
}

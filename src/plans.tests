import ./samples { at, job, plan_of }

fn ties(plan: Plan) -> List<Int?> { plan.places().map(place => plan.job(place).tie) }

fn plumbers(ties: [Int?]) -> Plan { plan_of(ties.map(tie => [job("plumber", tie: tie)])) }

test "a tie joins whole visits, and leaves the others alone" {
  var plan = plumbers([none, none, 1, 1, 3, 3])
  plan.tie(at(0, 0), at(1, 0))
  expect ties(plan) == [2, 2, 1, 1, 3, 3]
  plan.tie(at(0, 0), at(5, 0))
  expect ties(plan) == [2, 2, 1, 1, 2, 2]
}

test "the rest of a visit stays together when a job leaves it" {
  var plan = plumbers([1, 1, 1])
  plan.untie(at(1, 0))
  expect ties(plan) == [1, none, 1]
  plan.untie(at(0, 0))
  expect ties(plan) == [none, none, none]
}

test "removing a job or a room frees a job that was tied only to it" {
  var plan = plumbers([1, 1, 2, 2])
  plan.remove_job(at(0, 0))
  expect ties(plan) == [none, 2, 2]
  plan.remove_room(3)
  expect ties(plan) == [none, none]
}

test "an edited job keeps its tie unless its trade changes" {
  var plan = plumbers([1, 1])
  plan.replace_job(at(0, 0), job("plumber", 3))
  expect ties(plan) == [1, 1] and plan.job(at(0, 0)).work_days == 3
  plan.replace_job(at(0, 0), job("tiler"))
  expect ties(plan) == [none, none] and plan.trades() == ["plumber", "tiler"]
}

expect trade_name("  Heating   Engineer ") == "heating engineer"
expect trade_name("É") == trade_name("e\u{301}")

test "tidying a trade's name never makes it blank" {
  for code in 0..0x3100 {
    typed = "{Char.of(u32(code)) else panic("these are all characters")}"
    expect trade_name(typed).is_blank() == typed.is_blank()
  }
}

import ./samples { job, plan_of }
import ./schedules { Schedule }

fn explained(plan: Plan) -> Text {
  _ = Schedule.of(plan) catch refusal {
    explanation = explain(plan, refusal)
    return ([explanation.title] + explanation.lines).join("\n")
  }

  panic("it wasn't refused")
}

test "a circle is drawn with every job on the way round" {
  (plumber, tiler) = (job("plumber", tie: 1), job("tiler", tie: 2))
  expect explained(plan_of([[plumber, tiler], [tiler, job("plasterer", 1, 2), plumber]])) == """
    These visits would wait for each other
    ┌▶ Room 2: tiler's job (tiler) comes before
    │  Room 2: plasterer's job (plasterer) has to dry before
    │  Room 2: plumber's job (plumber) shares a visit with
    │  Room 1: plumber's job (plumber) comes before
    │  Room 1: tiler's job (tiler) shares a visit with
    └─ the first job again
    """
}

test "a visit can't wait for its own work to dry" {
  coat = job("painter", 1, 1, tie: 1)
  expect explained(plan_of([[coat, coat]])) == """
    A visit would wait for itself
    ┌▶ Room 1: painter's job (painter) has to dry before
    │  Room 1: painter's job (painter) shares a visit with
    └─ the first job again
    """
}

test "both jobs are named when their trades differ" {
  expect explained(plan_of([[job("tiler", tie: 1)], [job("joiner", tie: 1)]]))
    .ends_with("Room 1: tiler's job (tiler)\nRoom 2: joiner's job (joiner)")
}

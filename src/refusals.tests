import ./samples { DrawnPlan, DrawnRing, at, explained, job, plan_of, refusal_of }
import ./screens { Screen, down, escape, page_down }

test "a circle is drawn with every job on the way round" {
  (plumber, tiler) = (job("plumber", tie: 1), job("tiler", tie: 2))
  expect explained(plan_of([[plumber, tiler], [tiler, job("plasterer", 1, 2), plumber]])) == """
    These visits would wait for each other
    ┌▶ Room 2: tiler's job (tiler) comes before
    │  Room 2: plasterer's job (plasterer) has to dry before
    │  Room 2: plumber's job (plumber) shares a visit with
    │  Room 1: plumber's job (plumber) comes before
    │  Room 1: tiler's job (tiler) shares a visit with
    └─ the first job again
    """
}

test "a visit can't wait for its own work to dry" {
  coat = job("painter", 1, 1, tie: 1)
  expect explained(plan_of([[coat, coat]])) == """
    A visit would wait for itself
    ┌▶ Room 1: painter's job (painter) has to dry before
    │  Room 1: painter's job (painter) shares a visit with
    └─ the first job again
    """
}

test "both jobs are named when their trades differ" {
  expect explained(plan_of([[job("tiler", tie: 1)], [job("joiner", tie: 1)]]))
    .ends_with("Room 1: tiler's job (tiler)\nRoom 2: joiner's job (joiner)")
}

// A line of the drawing, read back.
data Link { place: Place, words: Text }

fn read_links(plan: Plan, lines: [Text]) -> List<Link> {
  expect lines.last() == "└─ the first job again"
  List.filled_by(lines.size - 1, index => {
    margin = if index == 0 { "┌▶ " } else { "│  " }
    (named, words) = lines[index].cut_text(") ")
    place = plan.places().first_where(listed => {
      work = plan.job(listed)
      named == "{margin}{plan.rooms[listed.room].name}: {work.name} ({work.trade}"
    }) else panic("no job matches {named}")

    Link { place, words: words else "" }
  })
}

// Each line says something true of its job and the next, and together they can't all be obeyed.
fn check_drawing(plan: Plan, drawing: Explanation) {
  links = read_links(plan, drawing.lines)
  var is_impossible = false
  for index, link in links {
    next = links[(index + 1) % links.size].place
    work = plan.job(link.place)
    is_tied = work.tie is not none and work.tie == plan.job(next).tie
    expect links.count(other => other.place == link.place) == 1
    if link.words == "shares a visit with" {
      expect is_tied
    } else {
      expect next == at(link.place.room, link.place.step + 1)
      expect link.words == if work.drying_days > 0 { "has to dry before" } else { "comes before" }
      if not is_tied or work.drying_days > 0 { is_impossible = true }
    }
  }

  ties = links.count(link => link.words == "shares a visit with")
  expect is_impossible and drawing.title.ends_with(if ties == 1 { "itself" } else { "each other" })
}

test "every line of a drawn circle is true" (drawn: DrawnPlan) {
  plan = drawn.plan()
  check_drawing(plan, explain(plan, refusal_of(plan) else return))
}

test "a tie that closes a circle through every room is refused on screen, and drawn truly" (
  ring: DrawnRing,
) {
  closed = DrawnRing { ..ring, house: ring.house.with_first_jobs(16) }.plan()
  [one, other] =
    closed.places().filter(place => closed.job(place).tie == 0) else panic("each tie has two jobs")
  var plan = copy closed
  plan.untie(one)

  var screen = Screen.new(plan, (80, 50))
  _ = screen.choose_tie(one, other)
  shown = screen.press("\r")
  drawing = screen.app.refusal else panic("it wasn't refused")
  check_drawing(closed, drawing)
  expect plan.rooms.all(room => drawing.lines.any(line => line.contains(room.name)))
  expect drawing.lines.all(line => shown.contains(line)) and screen.plan() == plan
}

// The screen just after the two ends of a lane of this many jobs have been tied.
fn refused_lane(jobs: Size, size: (Int, Int)) -> Screen {
  ends = [0, jobs - 1]
  lane = List.filled_by(jobs, step => job(if ends.has(step) { "tiler" } else { "t{step}" }))
  var screen = Screen.new(plan_of([lane]), size)
  _ = screen.choose_tie(at(0, 0), at(0, jobs - 1))
  _ = screen.press("\r")
  screen
}

test "a circle that's taller than the screen can be read to its end" {
  var screen = refused_lane(30, (80, 24))
  (top, bottom) = (screen.press(""), screen.press(page_down))
  drawing = screen.app.refusal else panic("it wasn't refused")
  expect drawing.lines.size == 31 and bottom.contains("Press Enter to go back.")
  expect drawing.lines.all(line => top.contains(line) or bottom.contains(line))
}

test "a tall circle says how to go back, and the arrows scroll it" {
  var screen = refused_lane(30, (80, 24))
  expect screen.press("").contains("Press Enter to go back.")
  expect screen.press(down.repeat(30)).contains("the first job again")
}

test "on any screen, every line of a circle can be reached, with the way out in sight" (
  extra_jobs: u8,
  extra_rows: u8,
) {
  var screen = refused_lane(3 + Int(extra_jobs) % 40, (80, 10 + Int(extra_rows) % 30))
  var unseen = copy (screen.app.refusal else panic("it wasn't refused")).lines
  for step in 0..unseen.size {
    shown = screen.press(if step == 0 { "" } else { down })
    expect shown.contains("Press Enter to go back.")
    unseen.retain(line => not shown.contains(line))
  }

  expect unseen.is_empty() and not screen.press(each("\r", escape)).contains("Refused")
}

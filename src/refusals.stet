// Says why a plan can't be carried out.
import ./booked_visits { Obstacle }
import ./circles { Circle }
import ./days
import ./plans { Place, Plan }
import ./schedules { Refusal }

pub data Explanation { title: Text, lines: List<Text> }

// `plan` is the one that was refused.
pub fn explain(plan: Plan, refusal: Refusal) -> Explanation {
  match refusal {
    :circle(circle) => Explanation {
      title: if circle.waits.size == 1 {
        "A visit would wait for itself"
      } else {
        "These visits would wait for each other"
      },
      lines: draw_circle(plan, circle),
    }
    :mixed_trades(mixed) => Explanation {
      title: "Different trades can't share a visit",
      lines: [job_text(plan, mixed.one), job_text(plan, mixed.other)],
    }
    :past_calendar => Explanation {
      title: "The work would outlast the calendar",
      lines: ["Dates end with the year 9999."],
    }
    :unkept(unkept) => Explanation {
      title: obstacle_title(unkept.obstacle),
      lines: [
        "{visit_text(plan, unkept.places)} can't start on {days.long_text(unkept.day)}.",
        obstacle_text(plan, unkept.obstacle),
      ],
    }
  }
}

table obstacle_title(obstacle: Obstacle) -> Str {
  :weekend                      => "That day is at a weekend"
  :before_start                 => "That day is before the plan's start"
  :booked_unalike(_)            => "Tied jobs aren't booked alike"
  :other_visit(_)               => "Two booked visits would overlap"
  :unfinished(_) or :drying(..) => "A room wouldn't be ready"
}

fn obstacle_text(plan: Plan, obstacle: Obstacle) -> Text {
  match obstacle {
    :weekend => "Nobody works on a Saturday or a Sunday."
    :before_start => "The plan starts on {days.long_text(plan.start.day_number())}."
    :booked_unalike(place) => "{plan.describe(place)} isn't booked for that day."
    :other_visit(visit) =>
      "{visit_text(plan, visit.places)} is booked for {visit.span.long_text()}."
    :unfinished(place) => "{job_text(plan, place)} wouldn't be finished."
    :drying(place, until) =>
      "{job_text(plan, place)} is still drying until {days.long_text(until)}."
  }
}

// As in "The tiler's visit (Kitchen: Tile, Hall: Tile floor)".
pub fn visit_text(plan: Plan, places: [Place]) -> Text {
  jobs = places.map(place => plan.describe(place))
  "The {plan.job(places[0]).trade}'s visit ({jobs.join(", ")})"
}

fn job_text(plan: Plan, place: Place) -> Text { "{plan.describe(place)} ({plan.job(place).trade})" }

// Lists every job on the way round, with a line down the margin from the last back to the first.
fn draw_circle(plan: Plan, circle: Circle) -> List<Text> {
  var lines = List<Text>()
  for wait in circle.waits {
    for step in wait.earlier..=wait.later {
      place = Place { room: wait.room, step }
      link = if step == wait.later {
        "shares a visit with"
      } else if plan.job(place).drying_days > 0 {
        "has to dry before"
      } else {
        "comes before"
      }

      margin = if lines.is_empty() { "┌▶" } else { "│ " }
      lines.push("{margin} {job_text(plan, place)} {link}")
    }
  }

  lines.push("└─ the first job again")
  lines
}

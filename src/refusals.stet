// Says why a plan can't be carried out.
import ./plans { Place, Plan }
import ./schedules { Refusal }
import ./visits { Circle }

pub data Explanation { title: Text, lines: List<Text> }

// `plan` is the one that was refused.
pub fn explain(plan: Plan, refusal: Refusal) -> Explanation {
  match refusal {
    :circle(circle) => Explanation {
      title: if circle.waits.size == 1 {
        "A visit would wait for itself"
      } else {
        "These visits would wait for each other"
      },
      lines: draw_circle(plan, circle),
    }
    :mixed_trades(mixed) => Explanation {
      title: "Different trades can't share a visit",
      lines: [job_text(plan, mixed.one), job_text(plan, mixed.other)],
    }
    :past_calendar => Explanation {
      title: "The work would outlast the calendar",
      lines: ["Dates end with the year 9999."],
    }
  }
}

fn job_text(plan: Plan, place: Place) -> Text { "{plan.describe(place)} ({plan.job(place).trade})" }

// Lists every job on the way round, with a line down the margin from the last back to the first.
fn draw_circle(plan: Plan, circle: Circle) -> List<Text> {
  var lines = List<Text>()
  for wait in circle.waits {
    for step in wait.earlier..=wait.later {
      place = Place { room: wait.room, step }
      link = if step == wait.later {
        "shares a visit with"
      } else if plan.job(place).drying_days > 0 {
        "has to dry before"
      } else {
        "comes before"
      }

      margin = if lines.is_empty() { "┌▶" } else { "│ " }
      lines.push("{margin} {job_text(plan, place)} {link}")
    }
  }

  lines.push("└─ the first job again")
  lines
}

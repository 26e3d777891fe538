// Combines the sample house with an en suite and up to 20 more halls, before it or after it.
// That takes a few minutes: stet run slow/two_bathrooms.stet
import json
import /src/combine { combine }
import /src/outages { Hardship }
import /src/plans { Plan, Room }
import /src/schedules { Schedule }

const house: [u8] = embed "../examples/house.json"

fn main() -> u8 {
  sample = json.decode<Plan>(house)
  var misses = 0
  for count in 0..=20 {
    for (side, halls_before) in [("after", 0), ("before", count)] {
      var plan = copy sample
      plan.rooms.grow_by(count, sample.rooms[2])
      plan.rooms.insert(sample.rooms.size + halls_before, Room {
        ..sample.rooms[1],
        name: "En suite",
      })

      combined = combine(Schedule.of(plan))
      (visits, days) = (combined.visits.size, Hardship.of(combined).total())
      Console.print("{count} halls {side}: {visits} visits, {days} days without")
      if visits > 12 or days > 0 { misses += 1 }
    }
  }

  Console.print("{misses} houses have over 12 visits, or a day without")
  if misses == 0 { 0 } else { 1 }
}

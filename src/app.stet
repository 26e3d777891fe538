// The state of the interface, and what the owner can do to it. There are no ports here.
import ./plans { Place }
import ./schedules { Schedule }

// The state is copied at every key, so whatever is large is frozen.
pub type App {
  pub readonly schedule: Frozen<Schedule>,
  // The selected job. In an empty lane or an empty plan, it's where the first one would be.
  pub readonly cursor: Place = Place { room: 0, step: 0 },
}

pub fn App.new(take schedule: Schedule) -> App { App { schedule: Frozen.of(schedule) } }

pub fn App.selected_room(self) -> Size? {
  if @cursor.room < @schedule.plan.rooms.size { @cursor.room } else { none }
}

pub fn App.selected_job(self) -> Place? {
  if @cursor.step < @schedule.plan.rooms[try @selected_room()].jobs.size { @cursor } else { none }
}

// The cursor stops at the edges of the board.
pub fn App.move_cursor(edit self, across: Int, down: Int) {
  rooms = @schedule.plan.rooms
  room = max(0, min(@cursor.room + across, rooms.size - 1))
  jobs = if rooms.is_empty() { 0 } else { rooms[room].jobs.size }
  @cursor = Place { room, step: max(0, min(@cursor.step + down, jobs - 1)) }
}

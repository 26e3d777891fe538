// Keeps the plan in a JSON file, which a person or another copy of the program may also change.
import io
import json
import ./plans { Plan }

pub type Status =
  | untouched      // The owner has changed nothing since opening the file, so it's left alone.
  | saved          // The file held the plan when it was last looked at.
  | unsaved(Text)  // It couldn't be made to, for this reason.

pub type PlanFile {
  path: Path,
  // The plan that was opened, or the last one that it was asked to keep.
  pub readonly plan: Frozen<Plan>,
  pub readonly status: Status = :untouched,
  // What the file may hold if nobody else has touched it. A save that fails might still have
  // reached the disk, so there can be several.
  own_contents: List<List<u8>>,
}

data ChangedElsewhere {}

ChangedElsewhere is Shown {
  fn text(self) -> LogLine { "something else has changed the file" }
}

pub fn PlanFile.open(path: Path, if_missing: Plan) -> PlanFile {
  contents = io.read(path) catch io.Error { reason: :missing, .. } {
    return PlanFile { path, plan: Frozen.of(if_missing), own_contents: [] }
  }

  PlanFile { path, plan: Frozen.of(decode(contents)), own_contents: [contents] }
}

// There was no such file, and none has been written.
pub fn PlanFile.is_new(self) -> Bool { @own_contents.is_empty() }

// The plan has changed since the file was opened, or last asked to keep it.
pub fn PlanFile.is_behind(self, plan: Plan) -> Bool { plan != @plan.value }

// Makes sure that the file holds this plan, once the owner has made any change, even one that's
// been undone. `status` says whether it does.
pub fn PlanFile.keep(edit self, plan: Plan) {
  {
    if @needs_writing(plan) { @write(plan) }
  } catch e {
    @status = :unsaved("{e}")
  }
}

fn PlanFile.needs_writing(self, plan: Plan) -> Bool {
  @is_behind(plan) or match @status {
    :untouched => false
    // Something else may have replaced or removed it since.
    :saved => not (@read_again() is some(held) and is_one_of(@own_contents, held))
    :unsaved(_) => true
  }
}

fn PlanFile.write(edit self, plan: Plan) {
  contents = encode(plan).into_bytes()
  @plan = Frozen.of(plan)
  @own_contents.push_unique(contents)
  io.update(@path, wait: 2s, found => {
    fail_if_changed(@own_contents, found)
    contents
  })

  @own_contents = [contents]
  @status = :saved
}

// Fails if the file has come to hold something other than the plan.
pub fn PlanFile.check_not_replaced(self) {
  fail_if_changed([encode(@plan).into_bytes()], @read_again())
}

// That's none if there's nothing to read: the file is missing, or it's a pipe, which would wait for
// a second plan.
fn PlanFile.read_again(self) -> List<u8>? {
  if io.stat(@path)?.kind == :pipe { return none }
  io.read(@path) catch io.Error { reason: :missing, .. } { none }
}

// Something else has changed the file if it holds anything but one of our own plans.
fn fail_if_changed(own_contents: [List<u8>], found: [u8]?) {
  if found is some(held) and not is_one_of(own_contents, held) { fail ChangedElsewhere {} }
}

fn is_one_of(own_contents: [List<u8>], held: [u8]) -> Bool {
  own_contents.any(own => is_same_plan(own, held))
}

// However they're spaced.
fn is_same_plan(own: [u8], held: [u8]) -> Bool {
  if own == held { return true }
  (decode(own) == decode(held)) catch json.Error(_) { false }
}

pub fn encode(plan: Plan) -> Text { json.pretty(json.encode(plan)) + "\n" }

// An unknown field is refused, because the next save would drop it.
fn decode(contents: [u8]) -> Plan {
  var plan = json.decode_saved<Plan>(contents)
  for edit room in plan.rooms {
    // allow(slow-guard): each name is checked once, as the file is read.
    for edit job in room.jobs { job.trade = plans.trade_name(job.trade) }
  }

  plan
}

// Keeps the plan in a JSON file, which a person or another copy of the program may also change.
import io
import json
import ./plans { Plan }

// What the file may hold if nobody else has touched it. A save that fails might still have reached
// the disk, so there can be several.
pub type PlanFile { own_contents: List<List<u8>> }

pub data ChangedElsewhere {}

ChangedElsewhere is Shown {
  fn text(self) -> LogLine { "something else has changed the file" }
}

// The plan is none if there's no such file yet.
pub fn open(path: Path) -> (PlanFile, Plan?) {
  contents = io.read(path) catch io.Error { reason: :missing, .. } {
    return (PlanFile { own_contents: [] }, none)
  }

  plan = decode(contents)
  (PlanFile { own_contents: [contents] }, plan)
}

pub fn PlanFile.save(edit self, path: Path, plan: Plan) {
  contents = encode(plan).into_bytes()
  @own_contents.push_unique(contents)
  io.update(path, wait: 2s, found => {
    if found is some(held) and not @own_contents.any(own => is_same_plan(own, held)) {
      fail ChangedElsewhere {}
    }

    contents
  })

  @own_contents = [contents]
}

pub type Contents = same_plan | something_else | missing

// What the file holds now. A pipe can't be read twice, so it counts as missing.
pub fn compare(path: Path, plan: Plan) -> Contents {
  if io.stat(path)?.kind == :pipe { return :missing }
  held = io.read(path) catch io.Error { reason: :missing, .. } { return :missing }
  if is_same_plan(encode(plan), held) { :same_plan } else { :something_else }
}

fn is_same_plan(own: [u8], held: [u8]) -> Bool {
  if own == held { return true }
  (decode(own) == decode(held)) catch json.Error(_) { false }
}

pub fn encode(plan: Plan) -> Text { json.pretty(json.encode(plan)) + "\n" }

// An unknown field is refused, because the next save would drop it.
fn decode(contents: [u8]) -> Plan {
  var plan = json.decode_saved<Plan>(contents)
  for edit room in plan.rooms {
    // allow(slow-guard): each name is checked once, as the file is read.
    for edit job in room.jobs { job.trade = plans.trade_name(job.trade) }
  }

  plan
}

// A plan as the text of a file, for a copy that outlasts the browser's own save.
import json
import ./plan { Plan }

pub fn write(plan: Plan) -> Text { json.encode(plan) }

// This is strict, since a file with a damaged name would otherwise open with that part left out.
pub fn parse(text: Str) -> Plan? {
  json.decode_strict<Plan>(text) catch _ { return none }
}

pub proof fn a_copy_gives_back_its_plan(plan: Plan) {
  claim if write(plan) returns text {
    if parse(text) returns parsed { parsed is some(opened) and identical(opened, plan) }
  }

  proof maps_go_by_entries()
}

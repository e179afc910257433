// These tests break each rule in `State.rules` on purpose. The mutations never do, so nothing else
// would notice if a rule were weakened or removed.

const top = Place { name: "Top", mile: 0 }
const bottom = Place { name: "Bottom", mile: 20 }
const cedar = Camp { name: "Cedar", mile: 10, capacity: 12 }

fn sample_state() -> State {
  var sample = State {}
  sample.river = River { name: "Test", put_in: top, take_out: bottom, time_zone: "UTC" }
  sample.camps.insert("cedar", cedar)
  sample
}

// Returns the rule that this edit breaks, or "" if it's allowed. Meg is the only manager.
fn broken_by(user_id: Str, make_edit: fn(edit State)) -> Text {
  role = if user_id == "meg" { Role.manager } else { Role.leader }
  before = sample_state()
  var after = copy before, tx = saved_state.fake_tx(user_id, Moment.epoch(), role.rank())
  make_edit(edit after)
  saved_state.run_rules(before, after, edit tx)
  if tx.broken_rule is some(rule) { "{rule.text()}" } else { "" }
}

test "only a manager can set someone else's name" {
  expect broken_by(each("ann", "meg"), db => db.names.put("ann", "Ann")) == ""
  expect broken_by("bo", db => db.names.put("ann", "Ann")).contains("someone else's name")
}

test "only a manager can change the river" {
  expect broken_by("meg", db => db.camps.put("new", cedar)) == ""
  expect broken_by("ann", db => db.camps.put("new", cedar)).contains("change the river")
  expect broken_by("ann", db => db.camps.remove("cedar")).contains("change the river")
  expect broken_by("ann", db => db.river = none).contains("change the river")
}

// These tests break each rule in `State.rules` on purpose. The mutations never do, so nothing else
// would notice if a rule were weakened or removed.

const noon = Moment.epoch() + 12h

fn shot_of(target: Int) -> Shot {
  Shot { plan: Plan { title: "Heron", target, cutoff: noon + 6h } }
}

// Returns whether the rules let Ann make this edit at noon, if she has this role.
fn is_allowed(role: Role, make_edit: fn(edit State)) -> Bool {
  var before = State {}
  before.shots.insert("heron", shot_of(24))
  var after = copy before, tx = saved_state.fake_tx("ann", noon, role.rank())
  make_edit(edit after)
  saved_state.run_rules(before, after, edit tx)
  tx.broken_rule is none
}

test "only a director sets someone else's name" {
  expect is_allowed(:waiting, db => db.names.put("ann", "Ann"))
  expect not is_allowed(:crew, db => db.names.put("bo", "Bo"))
  expect is_allowed(:director, db => db.names.put("bo", "Bo"))
}

test "only a director plans or changes a shot" (role: Role) {
  is_director = role is :director
  expect is_allowed(role, db => db.shots.put("heron", shot_of(12))) == is_director
  expect is_allowed(role, db => db.shots.put("crab", shot_of(12))) == is_director
  expect is_allowed(role, db => { db.on_set = "heron" }) == is_director
}

// These tests break each rule in `State.rules` on purpose. The mutations never do, so nothing else
// would notice if a rule were weakened or removed.

const noon = Moment.epoch() + 12h

fn shot_of(target: Int) -> Shot {
  Shot { plan: Plan { title: "Heron", target, cutoff: noon + 6h } }
}

fn anns(kind: Kind, count: Size) -> Entry {
  Entry { kind, count, author: :member("ann"), at: noon }
}

// Returns whether the rules let Ann make this edit at noon, while a shot with two frames is on set.
fn is_allowed(role: Role, make_edit: fn(edit State)) -> Bool {
  var before = State { on_set: "heron" }
  before.shots.insert("heron", shot_of(24))
  before.shots.insert("sample", Shot { ..shot_of(24), is_sample: true })
  for number in 1..=2 { before.append("heron", anns(:frame, number)) }
  before.receipts.insert(("ann", "old"), :off_set)
  before.marks.insert(("heron", 1), Mark { by: "bo" })
  var after = copy before, tx = saved_state.fake_tx("ann", noon, role.rank())
  make_edit(edit after)
  saved_state.run_rules(before, after, edit tx)
  tx.broken_rule is none
}

test "only a director sets someone else's name" {
  expect is_allowed(:waiting, db => db.names.put("ann", "Ann"))
  expect not is_allowed(:crew, db => db.names.put("bo", "Bo"))
  expect is_allowed(:director, db => db.names.put("bo", "Bo"))
}

test "only a director plans or changes a shot" (role: Role) {
  is_director = role is :director
  expect is_allowed(role, db => db.shots.put("heron", shot_of(12))) == is_director
  expect is_allowed(role, db => db.shots.put("crab", shot_of(12))) == is_director
  expect is_allowed(role, db => { db.on_set = "sample" }) == is_director
}

test "a shot is never deleted" {
  expect not is_allowed(:director, db => db.shots.remove(each("heron", "sample")))
}

test "only the log of the shot on set is added to" {
  (id, on_set) = (each("sample", "missing"), each("heron", "sample", "missing"))
  is_saved = is_allowed(:director, db => {
    db.on_set = Text(on_set)
    db.append(id, anns(:frame, 1))
  })

  expect is_saved == (id == "sample" and on_set == "sample")
}

test "only a director rewinds" (role: Role) {
  expect is_allowed(role, db => db.append("heron", anns(:rewind, 1))) == (role is :director)
}

test "nothing in a log is changed or removed" {
  expect not is_allowed(:director, db => db.entries.remove(("heron", 1)))
  expect not is_allowed(:director, db => db.entries.put(("heron", 1), anns(:pause, 1)))
}

test "each entry follows the one before it" {
  count = each(0..5)
  expect is_allowed(:director, db => db.append("heron", anns(:frame, count))) == (count == 3)
  expect is_allowed(:director, db => db.append("heron", anns(:pause, count))) == (count == 2)
  expect is_allowed(:director, db => db.append("heron", anns(:rewind, count))) == (count < 2)
  expect not is_allowed(
    :director,
    db => db.entries.put(("heron", each(-1, 3)), anns(:frame, count)),
  )
}

test "the crew log in their own names, at the server's time" {
  next = anns(:frame, 3)
  expect is_allowed(:crew, db => db.append("heron", next))
  expect not is_allowed(:waiting, db => db.append("heron", next))
  expect not is_allowed(:director, db => db.append("heron", Entry { ..next, at: noon - 1s }))

  author = each(Author.member("bo"), Author.made_up("Bo"))
  expect not is_allowed(:director, db => db.append("heron", Entry { ..next, author }))
}

test "a late frame or break is from the last 24 hours, and no rewind is late" {
  (kind, count) = each((Kind.frame, 3), (Kind.pause, 2), (Kind.rewind, 1))
  age = each(-1ms, 0s, 24h, 24h + 1ms)
  late = Entry { ..anns(kind, count), at: noon - age, is_late: true }
  expect is_allowed(:director, db => db.append("heron", late))
    == (kind is not :rewind and (age == 0s or age == 24h))
  expect not is_allowed(:director, db => db.append("heron", Entry {
    ..late,
    author: :member("bo"),
  }))
}

test "a receipt is its caller's, and is final" {
  expect is_allowed(:crew, db => db.receipts.put(("ann", "new"), :logged))
  expect not is_allowed(:director, db => db.receipts.put(("bo", "new"), :logged))
  expect not is_allowed(:director, db => db.receipts.put(("ann", "old"), :logged))
  expect not is_allowed(:director, db => db.receipts.remove(("ann", "old")))
}

test "a mark is made by the crew in their own names, for the shot on set, and is final" {
  mine = Mark { by: "ann" }
  expect is_allowed(:crew, db => db.marks.put(("heron", 0), mine))
  expect not is_allowed(:waiting, db => db.marks.put(("heron", 0), mine))
  expect not is_allowed(:director, db => db.marks.put(("heron", 0), Mark { by: "bo" }))
  expect not is_allowed(:director, db => db.marks.put(("sample", 0), mine))
  expect not is_allowed(:director, db => db.marks.put(("heron", 1), mine))
  expect not is_allowed(:director, db => db.marks.remove(("heron", 1)))
}

test "only a director adds made-up entries, and only to a new sample" (
  role: Role,
  is_sample: Bool,
) {
  id = each("new", "sample")
  is_saved = is_allowed(role, db => {
    db.shots.put(id, Shot { ..shot_of(24), is_sample })
    db.on_set = Text(id)
    db.append(id, Entry { kind: :frame, count: 1, author: :made_up("Isla"), at: noon - 1h })
  })

  expect is_saved == (role is :director and is_sample and id == "new")
}

test "a start finds a gap, a repeated number or a skipped one in any saved log" {
  var saved = State {}
  for id in ["crab", "heron"] {
    for number in 1..=2 { saved.append(id, anns(:frame, number)) }
  }

  (position, number) = (each(-1, 2, 3), each(1..=4))
  saved.entries.put((each("crab", "heron"), position), anns(:frame, number))
  expect saved.has_valid_logs() == (position == 2 and number == 3)
}

// Who may see and do what. Reading a shot takes a `Crew`, and changing its plan takes a `Director`.
// Only this module can make either, so a query or a mutation can't skip the check.
part of state

// A caller who has been let in.
pub check Crew { pub readonly id: Text, pub readonly is_director: Bool }

pub check Director { pub readonly crew: Crew }

pub fn as_viewer(user: User) -> Crew { admit(user.id, user.role) }

// A mutation goes by its transaction's caller, since that's who `State.rules` judges.
pub fn as_crew(tx: Tx) -> Crew { admit(tx.user_id, tx.role) }

// `action` ends the sentence that anyone else is refused with.
pub fn as_director(tx: Tx, action: Str) -> Director {
  claim succeeds == (tx.role >= Role.director.rank())

  crew = as_crew(tx)
  if not crew.is_director { fail calls.forbidden("Only the director can {action}.") }
  Director { crew }
}

fn admit(id: Str, rank: Int) -> Crew {
  claim succeeds == (rank >= Role.crew.rank())

  if not roles.is_crew(rank) {
    fail calls.forbidden("The director hasn't let you in yet.").with_code("waiting")
  }

  Crew { id, is_director: roles.is_director(rank) }
}

// ## People

// This is all that someone may see while they wait to be let in.
pub fn State.own_name(self, user: User) -> UserName { @names.get(user.id) else "Someone" }

pub fn State.name_of(self, _crew: Crew, author: Author) -> Text {
  match author {
    :member(id) => @names.get(id) else "Someone"
    :made_up(name) => name
  }
}

// `Staff` is what the accounts library calls a director.
pub fn State.name_for_staff(self, _staff: Staff, id: Str) -> Text { @names.get(id) else "" }

pub fn State.set_name(edit self, id: Str, name: UserName) { @names.put(id, name) }

pub fn State.forget_name(edit self, id: Str) { @names.remove(id) }

// ## Shots

pub fn State.shot(self, _crew: Crew, id: Str) -> Shot {
  @shots.get(id) else fail calls.not_found("There's no such shot.")
}

// The newest comes first.
pub fn State.shot_ids(self, _crew: Crew) -> List<Text> { @shots.all().reversed().keys() }

pub fn State.shot_on_set(self, _crew: Crew) -> Text? { @on_set }

pub fn State.has_on_set(self, _crew: Crew, id: Str) -> Bool { @on_set == id and @shots.has(id) }

pub spec fn State.plan_of(self, id: Str) -> Plan? { @shots.row(id)?.plan }

pub spec fn State.is_on_set(self, id: Str) -> Bool { @on_set == id and @shots.row(id) is not none }

pub fn State.save_shot(edit self, _director: Director, id: Str, take shot: Shot) {
  @shots.put(id, shot)
}

pub fn State.put_on_set(edit self, _director: Director, id: Str) { @on_set = Text(id) }

// ## Logs

// Whether this is all that's saved of a shot's log, with each entry at its own position.
pub spec fn State.has_log(self, id: Str, log: [Entry]) -> Bool {
  log.size == @entries.count_in(:under(id))
    and every position, entry in log { @entries.row((id, position)) == entry }
}

pub spec fn State.entry_at(self, id: Str, position: Int) -> Entry? { @entries.row((id, position)) }

// Whether the only change since `before` is this entry, at the end of a shot's log.
pub spec fn State.has_added(self, before: State, id: Str, entry: Entry) -> Bool {
  key = (id, before.entries.count_in(:under(id)))
  @entries.row(key) == entry
    and @entries.differs_only_at(before.entries, key)
    and identical(self, State { ..before, entries: @entries })
}

pub fn State.log(self, _crew: Crew, id: Str) -> List<Entry> {
  claim if @is_valid() { @has_log(id, result) and frame_log.is_in_order(result) }

  // A proof can't see the keys behind `values`, and `to_list` would copy each one.
  var log = List<Entry>()
  spec var positions: [Int] = []
  for row in @entries.all().under(id) {
    invariant positions.size == log.size
    invariant every at in 0..log.size {
      Int.of(positions[at]) is some(position) and @entries.row((id, position)) == log[at]
    }

    invariant every at in 1..log.size { positions[at - 1] < positions[at] }
    invariant every key: (Text, Int) {
      if _rest.rows_left().has(key) {
        key.0 == id and (log.size == 0 or positions[log.size - 1] < key.1)
      }
    }

    spec positions = positions + [row.key().1]
    log.push(row.value())
  }

  // The positions rise, and all are below the number of rows, so none is skipped.
  prove log.size == @entries.count_in(:under(id))
  prove if @is_valid() {
    every at in 0..log.size { 0 <= positions[at] < log.size }
  }

  prove if @is_valid() {
    every at in 0..log.size { positions[at] == at }
  }

  log
}

pub fn State.timeline(self, crew: Crew, id: Str) -> List<Entry> { timeline.of(@log(crew, id)) }

pub fn State.frame_count(self, _crew: Crew, id: Str) -> Size {
  @count_before(id, @entries.count_under(id))
}

pub fn State.add_frame(edit self, crew: Crew, id: Str, at: Moment) {
  count = @frame_count(crew, id) + 1
  @append(id, Entry { kind: :frame, count, author: :member(crew.id), at })
}

pub fn State.add_rewind(edit self, director: Director, id: Str, last_good: Int, at: Moment) {
  claim succeeds == (0 <= last_good < (old self).frame_count(director.crew, id))
  claim if succeeds {
    @entries.row((id, (old @entries).count_under(id))) is some(added)
      and added.kind is :rewind
      and added.count == last_good
  }

  count = @frame_count(director.crew, id)
  if count == 0 { fail calls.invalid("There are no frames to rewind.") }
  if not (0 <= last_good < count) {
    fail calls.invalid("Choose a frame from 0 to {count - 1}.", field: "last_good")
  }

  @append(id, Entry { kind: :rewind, count: last_good, author: :member(director.crew.id), at })
}

pub fn State.add_pause(edit self, crew: Crew, id: Str, at: Moment) {
  @append(id, Entry { kind: :pause, count: @frame_count(crew, id), author: :member(crew.id), at })
}

pub fn State.add_late(edit self, crew: Crew, id: Str, button: Button, at: Moment) {
  claim if (old self).is_valid() { @is_valid() }

  made = @frame_count(crew, id)
  (kind, count) = if button is :frame { (Kind.frame, made + 1) } else { (Kind.pause, made) }
  @append(id, Entry { kind, count, author: :member(crew.id), at, is_late: true })
}

pub fn State.add_sample(edit self, _director: Director, id: Str, take plan: Plan, log: [Entry]) {
  @shots.insert(id, Shot { plan, is_sample: true })
  for entry in log {
    invariant if (old self).is_valid() { @is_valid() }
    invariant every key: (Text, Int) {
      was = (old @entries).row(key)
      identical(@entries.row(key), was) or (was is none and key.0 == id and @is_in_place(key))
    }

    if entry.author is :member(_)
        or not entry.follows(@count_before(id, @entries.count_under(id))) {
      panic("the sample's log is made up, and in order")
    }

    @append(id, entry)
  }
}

fn State.append(edit self, id: Str, take entry: Entry) {
  @entries.insert((id, @entries.count_under(id)), entry)
}

// ## Marks

pub fn State.marks_of(self, _crew: Crew, id: Str) -> Marks {
  claim every position: Int {
    result.get(position) == @marker_of(id, position).map(by => Author.member(by))
  }

  var found = Marks()
  for row in @marks.all().under(id) {
    invariant every key: (Text, Int) {
      if _rest.rows_left().has(key) { key.0 == id }
    }

    invariant every position: Int {
      is_read = not _rest.rows_left().has((id, position))
      found.get(position)
        == (if is_read { @marker_of(id, position).map(by => Author.member(by)) } else { none })
    }

    found[row.key().1] = :member(row.value().by)
  }

  found
}

pub fn State.is_marked(self, _crew: Crew, id: Str, position: Int) -> Bool {
  @marks.has((id, position))
}

pub fn State.add_mark(edit self, crew: Crew, id: Str, position: Int) {
  @marks.insert((id, position), Mark { by: crew.id })
}

pub spec fn State.marker_of(self, id: Str, position: Int) -> Text? {
  @marks.row((id, position))?.by
}

// Whether the only change since `before` is this mark.
pub spec fn State.has_marked(self, before: State, id: Str, position: Int, who: Str) -> Bool {
  @marker_of(id, position) == who
    and @marks.differs_only_at(before.marks, (id, position))
    and identical(self, State { ..before, marks: @marks })
}

// ## Receipts

// Someone's presses are their own, even if another's phone has made up the same id.
pub fn State.receipt(self, crew: Crew, press_id: Str) -> Fate? {
  @receipts.get((crew.id, press_id))
}

pub fn State.add_receipt(edit self, crew: Crew, press_id: Str, take fate: Fate) {
  @receipts.insert((crew.id, press_id), fate)
}

pub spec fn State.receipt_of(self, who: Str, press_id: Str) -> Fate? {
  @receipts.row((who, press_id))
}

// Everything else that's saved, so that a claim can say what changed besides the receipts.
pub spec fn State.with_receipts_of(self, other: State) -> State {
  State { ..self, receipts: other.receipts }
}

// The list of shots, and the director's plan for each.
import calls { Edit, Seen }
import server/backend { Tx, User }
import ./frame_log
import ./plan { FrameTarget, Plan }
import ./state { Crew, Shot, State, as_director, as_viewer }

pub data ListedShot { key id: Text, plan: Plan, made: Size, is_on_set: Bool }

export query list(user: User, db: State) -> List<ListedShot> {
  crew = as_viewer(user)
  db.shot_ids(crew).map(id => listed(db, crew, id))
}

export query one(user: User, db: State, id: Text) -> ListedShot { listed(db, as_viewer(user), id) }

fn listed(db: State, crew: Crew, id: Str) -> ListedShot {
  ListedShot {
    id,
    plan: db.shot(crew, id).plan,
    made: db.frame_count(crew, id),
    is_on_set: db.shot_on_set(crew) == id,
  }
}

// A new shot goes straight on set. Returns its id.
export mutation start(edit db: State, edit tx: Tx, plan: Plan) -> Text {
  director = as_director(tx, "start a shot")
  check_is_ahead(plan.cutoff, tx.now)
  id = tx.new_id()
  db.save_shot(director, id, Shot { plan })
  db.put_on_set(director, id)
  id
}

export mutation put_back_on_set(edit db: State, edit tx: Tx, id: Text) {
  director = as_director(tx, "choose the shot on set")
  crew = director.crew
  _ = db.shot(crew, id)
  if db.shot_on_set(crew) == id { return }

  // The time that went on other shots mustn't count toward this one's pace.
  if frame_log.is_rolling(db.timeline(crew, id)) { db.add_pause(crew, id, tx.now) }
  db.put_on_set(director, id)
}

export mutation change_plan(edit db: State, edit tx: Tx, id: Text, change: Edit<Plan>) -> Plan {
  director = as_director(tx, "change the plan")
  shot = db.shot(director.crew, id)
  plan = change.over(shot.plan)

  // The rest of the plan can still be changed after dusk.
  if plan.cutoff != shot.plan.cutoff { check_is_ahead(plan.cutoff, tx.now) }
  db.save_shot(director, id, Shot { ..shot, plan })
  plan
}

// Takes the cut that the summary suggested, unless the plan has changed since.
export mutation shorten(
  edit db: State,
  edit tx: Tx,
  id: Text,
  seen: Seen<Plan>,
  target: FrameTarget,
) {
  director = as_director(tx, "change the target")
  var shot = db.shot(director.crew, id)
  seen.check_unchanged(shot.plan)
  shot.plan.target = target
  db.save_shot(director, id, shot)
}

fn check_is_ahead(cutoff: Moment, now: Moment) {
  if cutoff <= now {
    fail calls.invalid("That time has already passed.", field: "cutoff")
  }
}

// The list of shots, and the director's plan for each.
import calls
import server/backend { Tx, User }
import ./plan { Plan }
import ./state { Shot, State, as_director, as_viewer }

pub data ListedShot { key id: Text, plan: Plan, is_on_set: Bool }

export query list(user: User, db: State) -> List<ListedShot> {
  crew = as_viewer(user)
  db.shot_ids(crew).map(id => ListedShot {
    id,
    plan: db.shot(crew, id).plan,
    is_on_set: db.shot_on_set(crew) == id,
  })
}

// A new shot goes straight on set. Returns its id.
export mutation start(edit db: State, edit tx: Tx, plan: Plan) -> Text {
  director = as_director(tx, "start a shot")
  check_is_ahead(plan.cutoff, tx.now)
  id = tx.new_id()
  db.save_shot(director, id, Shot { plan })
  db.put_on_set(director, id)
  id
}

fn check_is_ahead(cutoff: Moment, now: Moment) {
  if cutoff <= now {
    fail calls.invalid("That time has already passed.", field: "cutoff")
  }
}

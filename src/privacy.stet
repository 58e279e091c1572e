// Proves that someone who is waiting to be let in learns nothing of any shot, even from a refusal.
// Nothing calls this code.
import calls { CallError, Edit, Seen }
import server/backend { Now, Tx, User }
import ../share/press { Batch, Press }
import ./board
import ./frame_log { Tap }
import ./log_lines
import ./plan { FrameTarget, Plan }
import ./presses
import ./sample
import ./shooting
import ./shots
import ./state { State }

// Every export that reads or changes a shot, with its arguments. Add a case for each new one.
pub type Request =
  | show_board(id: Text?, now: Now)
  | read_log(id: Text)
  | list_shots
  | one_shot(id: Text)
  | log_frame(id: Text, tap: Tap)
  | rewind(id: Text, last_good: Int, rewinds_seen: Int)
  | call_break(id: Text)
  | mark_break(id: Text, position: Int)
  | send(press: Press, at: Moment?)
  | send_kept(batch: Batch)
  | server_time(now: Now)
  | start(plan: Plan)
  | put_back_on_set(id: Text)
  | change_plan(id: Text, change: Edit<Plan>)
  | shorten(id: Text, seen: Seen<Plan>, target: FrameTarget)
  | load_sample

// Whatever is saved, and whatever they ask, they get the same refusal and nothing changes.
pub fn outsiders_get_one_refusal(user: User, edit db: State, edit tx: Tx, request: Request) {
  // Whoever joins has rank 0. This doesn't ask roles.stet, so that a mistake there is noticed.
  require user.role == 0 and tx.role == 0
  claim fails CallError(refusal)
    and refusal == CallError {
      kind: :forbidden,
      message: "The director hasn't let you in yet.",
      code: "waiting",
    }

  claim identical(db, old db)

  match request {
    :show_board(id, now) => _ = board.show(user, db, now, id)
    :read_log(id) => _ = log_lines.all(user, db, id)
    :list_shots => _ = shots.list(user, db)
    :one_shot(id) => _ = shots.one(user, db, id)
    :log_frame(id, tap) => shooting.log_frame(edit db, edit tx, id, tap)
    :rewind(id, last_good, seen) => shooting.rewind(edit db, edit tx, id, last_good, seen)
    :call_break(id) => shooting.call_break(edit db, edit tx, id)
    :mark_break(id, position) => shooting.mark_break(edit db, edit tx, id, position)
    :send(press, at) => _ = presses.take_first_try(edit db, edit tx, press, at)
    :send_kept(batch) => _ = presses.take_batch(edit db, edit tx, batch)
    :server_time(now) => _ = presses.server_time(user, now)
    :start(plan) => _ = shots.start(edit db, edit tx, plan)
    :put_back_on_set(id) => shots.put_back_on_set(edit db, edit tx, id)
    :change_plan(id, change) => _ = shots.change_plan(edit db, edit tx, id, change)
    :shorten(id, seen, target) => shots.shorten(edit db, edit tx, id, seen, target)
    :load_sample => sample.load(edit db, edit tx)
  }
}

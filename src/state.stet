// What the server saves, and the rules that every change has to follow. The tables are private to
// this module, so other code reaches them only through access.stet.
part access

import calls
import server/backend { Staff, Tx, User }
import server/members
import server/saved_state
import server/store
import ../share/press { Button, Fate }
import ./frame_log { Author, Entry, Kind }
import ./marks { Marks }
import ./plan { Plan }
import ./roles
import ./roles { Role }
import ./timeline

pub type UserName = Text
  where not it.is_blank() and it.char_count() <= 100, "Enter a name of up to 100 characters."

pub data Shot { plan: Plan, is_sample: Bool = false }

// Says that the wait before a frame was a break. `by` is the id of whoever said so.
pub data Mark { by: Text }

pub type State {
  // By user id. These are shown to the crew in place of email addresses.
  names: store.Table<Text, UserName> = store.Table(),
  shots: store.Table<Text, Shot> = store.Table(),  // by id
  on_set: Text? = none,                            // the id of the shot that's being animated

  // Each shot's log, by the shot's id and the entry's position, which counts from 0.
  entries: store.Table<(Text, Int), Entry> = store.Table(),

  // What became of each press, by the ids of whoever pressed and of the press.
  receipts: store.Table<(Text, Text), Fate> = store.Table(),

  // By the shot's id and the frame's position in its timeline, which no later entry changes.
  marks: store.Table<(Text, Int), Mark> = store.Table(),
}

pub State is store.Tables

pub const database = saved_state.Database<State>.new()

// Users sign in with an email address that they've shown is theirs. Their session is in a cookie.
pub const store_options: saved_state.Options = saved_state.Options {
  members: members.Options {
    token_transport: :cookie,
    names: :confirmed_emails,
    top_role: Role.director.rank(),  // so that a director who leaves can be removed by another
  },
}

pub State is saved_state.Stored {
  keeps_members = true
  keeps_jobs = true
  staff_role = Role.director.rank()  // The lowest rank for an export that takes `Staff`.

  // This runs after every change, and nothing is saved if a rule is broken. Each `proved require`
  // has `stet prove` show that no mutation can break that rule.
  fn rules(before: State, after: State, edit tx: saved_state.Tx) {
    State { names, shots, on_set, entries, receipts, marks } = after
    is_director = roles.is_director(tx.role)

    only_own_name = names.all_changes(before.names, (id, _, _) => id == tx.user_id)
    tx.guard_rule("only a director sets someone else's name", only_own_name or is_director)

    same_plans = shots.all_changes(before.shots, (_, _, _) => false) and on_set == before.on_set
    kept_plans = tx.keeps_rule("only a director plans or changes a shot", same_plans or is_director)
    proved require kept_plans

    none_deleted = shots.all_changes(before.shots, (_, _, shot) => shot is not none)
    kept_shots = tx.keeps_rule("a shot is never deleted", none_deleted)
    proved require kept_shots

    is_on_set =
      entries.all_changes(before.entries, ((id, _), _, _) => on_set == id and shots.has(id))
    kept_set = tx.keeps_rule("only the log of the shot on set is added to", is_on_set)
    proved require kept_set

    is_allowed_kind = entries.all_new_values(
      before.entries,
      entry => entry.kind,
      kind => kind is not :rewind or is_director,
    )
    kept_rewinds = tx.keeps_rule("only a director rewinds", is_allowed_kind)
    proved require kept_rewinds

    is_only_added_to = entries.all_old_rows(before.entries, _ => false)
    kept_history = tx.keeps_rule("nothing in a log is changed or removed", is_only_added_to)
    proved require kept_history

    is_in_order = entries.all_changes(before.entries, ((id, position), _, entry) => {
      0 <= position < entries.count_under(id)
        and entry?.follows(after.count_before(id, position)) == true
    })

    kept_order = tx.keeps_rule("each entry follows the one before it", is_in_order)
    proved require kept_order

    is_signed = entries.all_changes(before.entries, ((id, _), _, entry) => match entry?.author {
      some(:member(author)) => roles.is_crew(tx.role) and author == tx.user_id
      else => is_director and shots.get(id)?.is_sample == true and not before.shots.has(id)
    })

    kept_authors = tx.keeps_rule("the crew log in their own names", is_signed)
    proved require kept_authors

    is_dated = entries.all_changes(before.entries, (_, _, row) => match row {
      some(entry) if entry.author is :made_up(_) => true
      some(entry) if entry.is_late => entry.kind is not :rewind and 0s <= tx.now - entry.at <= 24h
      some(entry) => entry.at == tx.now
      none => false
    })

    kept_times = tx.keeps_rule("an entry has the server's time, or is up to a day late", is_dated)
    proved require kept_times

    is_own_and_new = receipts.all_changes(before.receipts, ((id, _), earlier, _) => {
      id == tx.user_id and earlier is none
    })

    kept_receipts = tx.keeps_rule("a receipt is its caller's, and is final", is_own_and_new)
    proved require kept_receipts

    is_signed_and_new = marks.all_changes(before.marks, ((id, _), earlier, mark) => {
      roles.is_crew(tx.role) and mark?.by == tx.user_id and on_set == id and earlier is none
    })

    kept_marks = tx.keeps_rule("a mark is its caller's, on set and final", is_signed_and_new)
    proved require kept_marks
  }

  // The rules only see this build's changes, so a new release also tests the logs that it finds.
  // `before` is empty then.
  fn invariants(before: State, after: State, edit checks: saved_state.Checks) {
    starts_in_order = before.entries.size() > 0 or after.has_valid_logs()
    checks.guard_rule("every log is in order", starts_in_order)
    proved require if before.is_valid() and starts_in_order and checks.have_passed() {
      after.is_valid()
    }
  }
}

// Every log is in order. That's true of a new server, and `invariants` keeps it true.
pub spec fn State.is_valid(self) -> Bool {
  every key: (Text, Int) { @entries.row(key) is none or @is_in_place(key) }
}

// Whether there's an entry here that follows the one before it.
pub spec fn State.is_in_place(self, key: (Text, Int)) -> Bool {
  (id, position) = key
  @entries.row(key) is some(entry)
    and 0 <= position < @entries.count_in(:under(id))
    and entry.follows(@entries.row((id, position - 1))?.count else 0)
}

pub proof fn a_new_state_is_valid() { claim State {}.is_valid() }

fn State.has_valid_logs(self) -> Bool {
  claim if result { @is_valid() }

  @entries.all().to_list().all((((id, position), entry)) => {
    0 <= position < @entries.count_under(id) and entry.follows(@count_before(id, position))
  })
}

// How many frames a shot's film had before the entry at this position.
fn State.count_before(self, id: Str, position: Size) -> Size {
  // The rules and the code both call this, so only this claim would notice a mistake in it.
  claim result == (@entries.row((id, position - 1))?.count else 0)

  @entries.get((id, position - 1))?.count else 0
}

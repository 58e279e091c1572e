// An afternoon on the beach, for a director who wants to see the app at work. It's always dated so
// that the last frame was taken a moment ago, and the crew is a little behind.
import server/backend { Tx }
import ./frame_log
import ./frame_log { Entry, Kind }
import ./plan { Plan }
import ./state { State, as_director }

const crew: List<Text> = ["Maren", "Tomás", "Isla"]  // Maren directs.

// How many seconds each pose takes, over and over.
const rhythm = [34, 41, 29, 38, 52, 33, 36, 47, 31, 39]

// The sample goes on set, where the real crew can carry on with it.
export mutation load(edit db: State, edit tx: Tx) {
  director = as_director(tx, "load the sample shoot")
  cutoff = tx.now.round_down(1m) + 45m
  plan = Plan { title: "The driftwood heron takes flight", target: 240, cutoff }
  id = tx.new_id()
  db.add_sample(director, id, plan, afternoon(tx.now))
  db.put_on_set(director, id)
}

fn afternoon(now: Moment) -> List<Entry> {
  var log = List<Entry>()
  shoot(edit log, 64)
  add(edit log, :rewind, 46, crew[0], 2m)  // A dog finds the tripod.
  shoot(edit log, 50)
  add(edit log, :pause, 96, crew[2], 1m)  // Isla has brought a flask of tea.
  add(edit log, :frame, 97, crew[1], 14m)
  shoot(edit log, 53)
  add(edit log, :rewind, 146, crew[0], 1m)  // This time it's Tomás's boot.
  shoot(edit log, 4)

  shift = now - 10s - end_of(log)
  log.map(entry => Entry { ..entry, at: entry.at + shift })
}

fn shoot(edit log: List<Entry>, frames: Size) {
  for _ in 0..frames {
    (name, seconds) = (crew[log.size / 2 % crew.size], rhythm[log.size % rhythm.size])
    add(edit log, :frame, frame_log.frame_count(log) + 1, name, 1s * seconds)
  }
}

fn add(edit log: List<Entry>, kind: Kind, count: Size, name: Str, wait: Duration) {
  log.push(Entry { kind, count, author: :made_up(name), at: end_of(log) + wait })
}

fn end_of(log: [Entry]) -> Moment { log.last()?.at else Moment.epoch() }

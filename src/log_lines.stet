// A shot's log, as the crew read it.
import time
import server/backend { User }
import ./frame_log
import ./pace
import ./state { Crew, State, as_viewer }

pub type Status = kept | abandoned | rewind | pause

// `number` is a frame's own, or else that of the film's last frame once this line was added.
pub data Line {
  key position: Size,
  status: Status,
  number: Size,
  author: Text,
  is_mine: Bool,
  at: Moment,
  took: time.Milliseconds?,
}

export query all(user: User, db: State, id: Text) -> List<Line> {
  crew = as_viewer(user)
  log = db.log(crew, id)
  newest(db, crew, log, log.size)
}

// Returns the last `count` lines, newest first.
pub fn newest(db: State, crew: Crew, log: [frame_log.Entry], count: Size) -> List<Line> {
  film = frame_log.film(log)
  var lines = List<Line>()
  for position in reverse max(0, log.size - count)..log.size {
    entry = log[position]
    lines.push(Line {
      position,
      status: match entry.kind {
        :frame => if film.get(entry.count - 1) == position { :kept } else { :abandoned }
        :rewind => :rewind
        :pause => :pause
      },
      number: entry.count,
      author: db.name_of(crew, entry.author),
      is_mine: entry.author == :member(crew.id),
      at: entry.at,
      took: pace.time_taken(log, position),
    })
  }

  lines
}

// A shot's log, as the crew read it.
import time
import server/backend { User }
import ./frame_log
import ./frame_log { Entry, is_in_order }
import ./marks { Marks }
import ./pace
import ./roles
import ./state { Crew, State, as_viewer }

// A `kept` frame is one that's in the film. Open pages know it by that name, though everywhere else
// the word is for a press that's waiting on its phone.
pub type Status = kept | abandoned | rewind | pause

// `number` is a frame's own, or else that of the film's last frame once this line was added.
pub data Line {
  key position: Size,
  status: Status,
  number: Size,
  author: Text,
  is_mine: Bool,
  at: Moment,
  is_late: Bool,
  took: time.Milliseconds?,
  marked_by: Text?,  // who said that the wait before this frame was a break
}

export query all(user: User, db: State, id: Text) -> List<Line> {
  claim succeeds == roles.is_crew(user.role)
  claim if succeeds and db.is_valid() and db.timeline(as_viewer(user), id) returns saved {
    result.size == saved.size and are_newest(result, saved, db.marks_of(as_viewer(user), id))
  }

  crew = as_viewer(user)
  log = db.timeline(crew, id)
  newest(db, crew, log, db.marks_of(crew, id), log.size)
}

// Returns the last `count` lines, newest first.
pub fn newest(db: State, crew: Crew, log: [Entry], marks: Marks, count: Size) -> List<Line> {
  claim result.size == min(count, log.size)
  claim if is_in_order(log) { are_newest(result, log, marks) }

  film = frame_log.film(log)
  var lines = List<Line>()
  for position in reverse max(0, log.size - count)..log.size {
    entry = log[position]
    lines.push(Line {
      position,
      status: match entry.kind {
        :frame => if film.get(entry.count - 1) == position { :kept } else { :abandoned }
        :rewind => :rewind
        :pause => :pause
      },
      number: entry.count,
      author: db.name_of(crew, entry.author),
      is_mine: entry.author == :member(crew.id),
      at: entry.at,
      is_late: entry.is_late,
      took: if marks.has(position) { none } else { pace.time_taken(log, position) },
      marked_by: marks.get(position).map(author => db.name_of(crew, author)),
    })
  }

  lines
}

// Whether these lines tell the end of the log as it is, newest first, and skip nothing.
pub spec fn are_newest(lines: [Line], log: [Entry], marks: Marks) -> Bool {
  every back, line in lines {
    line.position == log.size - 1 - back and line.is_true_to(log, marks)
  }
}

// A frame is shown as abandoned just when a later rewind went back to before it.
pub spec fn Line.is_true_to(self, log: [Entry], marks: Marks) -> Bool {
  entry = log.get(@position) else return false
  is_passed_over = any later in @position + 1..log.size {
    log[later].kind is :rewind and log[later].count < entry.count
  }

  has_status = match @status {
    :kept => entry.kind is :frame and not is_passed_over
    :abandoned => entry.kind is :frame and is_passed_over
    :rewind => entry.kind is :rewind
    :pause => entry.kind is :pause
  }

  has_status
    and @number == entry.count
    and @at == entry.at
    and @is_late == entry.is_late
    and (@marked_by is not none) == marks.has(@position)
    and @took?.micros()
      == (if marks.has(@position) { none } else { pace.micros_taken(log[..@position], entry) })
}

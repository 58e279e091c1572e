// Plays generated days on the real server and on a paper log, which is written from NOTES.md and
// shares no code with it.
import calls { Seen }
import server/scenarios { kill, start, wait }
import ../share/press { Button }
import ./frame_log { Tap }
import ./helpers { Beach, Who, beach }
import ./log_lines { Status }
import ./main { play }
import ./shooting
import ./shots

type Few = Int where 0 <= it <= 3

// `behind` is how many frames a phone has missed, and a stale one has missed a rewind.
type Action =
  | take_frames(Who, Few, seconds_each: u8)
  | tap(Who, behind: Few, is_stale: Bool)
  | rewind(Who, back: Few, is_stale: Bool)
  | kick_tripod(back: Few)
  | call_break(Who)
  | mark(Who, back: Few)
  | forget_a_break(Who, seconds: u8)
  | dawdle(seconds: u8)
  | shorten(Who, by: Few)
  | put_on_set(Who, is_ours: Bool)
  | crash

type Day = List<Action> where it.size <= 16

data PaperLine {
  status: Status,
  number: Int,
  who: Who,
  seconds: Int? = none,
  marked_by: Who? = none,
}

data Paper {
  has_older_pages: Bool,
  lines: List<PaperLine> = [],
  target: Int = 24,
  is_on_set: Bool = true,
  stopwatch: Int? = none,        // the seconds since the last frame, unless there's been a break
  last_tap: (Who, Int)? = none,  // who logged the last frame, and how many seconds ago
}

// Whoever has logged a frame in the last five seconds, if that's someone else.
fn Paper.got_there_before(self, who: Who) -> Who? {
  (author, seconds) = try @last_tap
  if author != who and seconds < 5 { author } else { none }
}

fn Paper.count(self, status: Status) -> Int { @lines.count(line => line.status == status) }

fn Paper.start_break(edit self, who: Who) {
  if @stopwatch.take() is not none {
    @lines.push(PaperLine { status: :pause, number: @count(:kept), who })
  }
}

fn accepts<T: Owned>(shoot: Beach, who: Who, call: calls.ExportCall<T>) -> Bool {
  status = shoot.client(who).post_call(call).status()
  expect status is 200 | 400 | 403
  status == 200
}

// An older page calls the rules directly, and today's sends a first try.
fn Paper.accepts_press(self, shoot: Beach, who: Who, button: Button, tap: Tap) -> Bool {
  match button {
    :frame if @has_older_pages => accepts(shoot, who, Server.shooting.log_frame(shoot.id, tap))
    :pause if @has_older_pages => accepts(shoot, who, Server.shooting.call_break(shoot.id))
    else => accepts(shoot, who, shoot.first_try(button, tap.number, tap.rewinds_seen))
  }
}

// Takes the action on both, and expects them to agree on whether it's allowed.
fn Paper.act(edit self, shoot: Beach, action: Action) {
  (made, rewinds) = (@count(:kept), @count(:rewind))
  match action {
    :dawdle(seconds) => {
      wait(1s * Int(seconds))
      @stopwatch = @stopwatch.map(so_far => so_far + seconds)
      @last_tap = @last_tap.map(((who, ago)) => (who, ago + seconds))
    }
    :take_frames(who, frames, seconds) => for _ in 0..=frames {
      @act(shoot, :dawdle(seconds))
      @act(shoot, :tap(who, 0, false))
    }
    :tap(who, behind, is_stale) => {
      is_allowed = @is_on_set and behind == 0 and not is_stale and @got_there_before(who) is none
      tap = Tap { number: made + 1 - behind, rewinds_seen: rewinds - Int(is_stale) }
      expect @accepts_press(shoot, who, :frame, tap) == is_allowed
      if not is_allowed { return }
      @lines.push(PaperLine { status: :kept, number: made + 1, who, seconds: @stopwatch })
      @stopwatch = 0
      @last_tap = (who, 0)
    }
    :kick_tripod(back) => @act(shoot, :rewind(:director, back, false))
    :rewind(who, back, is_stale) => {
      is_allowed = @is_on_set and who is :director and 1 <= back <= made and not is_stale
      call = shoot.rewind_to(made - back, rewinds - Int(is_stale))
      expect accepts(shoot, who, call) == is_allowed
      if not is_allowed { return }
      for edit line in @lines {
        if line.status is :kept and line.number > made - back { line.status = :abandoned }
      }

      @lines.push(PaperLine { status: :rewind, number: made - back, who })
    }
    :call_break(who) => {
      next = Tap { number: made + 1, rewinds_seen: rewinds }
      expect @accepts_press(shoot, who, :pause, next) == @is_on_set
      if @is_on_set { @start_break(who) }
    }
    :forget_a_break(who, seconds) => {
      @act(shoot, :dawdle(120))
      @act(shoot, :take_frames(who, 0, seconds))
      @act(shoot, :mark(who, 0))
    }
    :mark(who, back) => {
      position = @lines.size - 1 - back
      if position < 0 { return }
      edit line = @lines[position]
      is_new = @is_on_set and (line.seconds else 0) >= 120
      expect accepts(shoot, who, shoot.mark(position)) == (is_new or line.marked_by is not none)
      if is_new { line = PaperLine { ..line, seconds: none, marked_by: who } }
    }
    :shorten(who, by) => {
      seen = Seen.of(shoot.ann.send(Server.shots.one(shoot.id)).plan)
      target = max(@target - by, 1)
      expect accepts(shoot, who, Server.shots.shorten(shoot.id, seen, target)) == (who is :director)
      if who is :director { @target = target }
    }
    :put_on_set(who, is_ours) => {
      listed = shoot.ann.send(Server.shots.list())
      chosen = listed.first_where(shot => (shot.id == shoot.id) == is_ours) else never
      expect accepts(shoot, who, Server.shots.put_back_on_set(chosen.id)) == (who is :director)
      if who is not :director { return }
      if is_ours and not @is_on_set { @start_break(who) }
      @is_on_set = is_ours
    }
    :crash => {
      kill()
      start([])
    }
  }
}

fn Paper.compare(self, shoot: Beach, viewer: Who) {
  board = shoot.client(viewer).send(Server.board.show(shoot.id)) else never
  made = @count(:kept)
  expect board.forecast.made == made and board.forecast.needed == max(@target - made, 0)
  expect shoot.client(viewer).send(Server.shots.one(shoot.id)).made == made
  posing_for = if @is_on_set { @stopwatch } else { none }
  expect board.is_on_set == @is_on_set and board.is_rolling == (posing_for is not none)
  expect board.may_direct == (viewer is :director)
  expect board.just_logged?.author == @got_there_before(viewer).map(who => Text(who.label))

  newest = @lines.reversed()
  expect board.lines.size == min(newest.size, 20)
  for back, line in board.lines {
    PaperLine { status, number, who, seconds, marked_by } = newest[back]
    expect line.status == status
      and line.number == number
      and is_about(line.took, seconds.map(Duration.from_seconds))
    expect line.author == who.label and line.is_mine == (who == viewer)
    expect line.marked_by == marked_by.map(marker => Text(marker.label))
  }

  expect is_about(board.forecast.pace, pace_on_paper(newest.filter_map(line => line.seconds)))

  // The next frame has a head start only if the crew can have been working on it.
  if board.forecast.outlook is :in_time(finish) | :behind(finish, _) {
    pace = board.forecast.pace else never
    head_start = min(1s * (posing_for else 0), pace)
    expect is_about(Clock.now() + pace * (@target - made) - finish, head_start)
  }
}

// The newest time comes first.
fn pace_on_paper(seconds: [Int]) -> Duration? {
  if seconds.is_empty() { return none }
  last_20 = seconds[..min(seconds.size, 20)]
  wait = seconds[last_20.size - 1..].find_where(time => time >= 5) else 0
  with_wait = seconds[..last_20.size + wait]
  max(1s * last_20.sum() / last_20.size, 1s * with_wait.sum() / with_wait.size)
}

// The paper leaves out the time that requests and restarts take.
fn is_about(measured: Duration?, on_paper: Duration?) -> Bool {
  least = on_paper else return measured is none
  measured is some(time) and least - 1ms <= time < least + 1s
}

fn play_beside_paper(day: Day, has_older_pages: Bool) {
  play(() => {
    shoot = beach().next_shot()
    var paper = Paper { has_older_pages }
    for step, action in day {
      paper.act(shoot, action)
      paper.compare(shoot, Who.all[step % 3])
    }
  })
}

test "the board agrees with a paper log" (day: Day) with scenarios {
  set_time_limit(2m)
  play_beside_paper(day, has_older_pages: false)
}

test "the board agrees with a paper log if the crew have older pages" (day: Day) with scenarios {
  set_time_limit(2m)
  play_beside_paper(day, has_older_pages: true)
}

// These scenes call the server directly, as anyone could.
import tasks
import server/scenarios { anonymous, kill, move_clock, start, wait }
import ../share/press { KeptPress }
import ./account { joined }
import ./helpers { Beach, beach, forgotten_break, heron }
import ./log_lines
import ./main { play }
import ./people { invited }
import ./board

with scenarios

test "the second person to log a frame is told who got there first" {
  play(() => {
    shoot = beach()
    shoot.tap(:ann, 1)
    wait(5s)
    shoot.tap(:director, 2)
    wait(5s)
    advice = "This tap wasn't logged, and frame 3 is next."
    expect shoot.tap(:bo, 1) fails e
      and e.message == "Ann got there first, so frame 1 is logged once. {advice}"
    expect shoot.tap(:ann, 1) fails e and e.message == "You've already logged frame 1. {advice}"
    expect shoot.tap(:ann, 2) fails e
      and e.message == "Director got there first, so frame 2 is logged once."
    expect shoot.tap(:director, 2) fails e and e.message == "You've already logged frame 2."
    expect shoot.log() == ["kept 1 Ann", "kept 2 Director"]
  })
}

test "a tap for an old number is told that it wasn't logged, and which frame is next" {
  play(() => {
    shoot = beach()
    shoot.take_frames(8)
    wait(1m)
    expect shoot.tap(:bo, 6) fails e
      and e.message
        == "Ann got there first, so frame 6 is logged once. This tap wasn't logged, and frame 9 is next."
    expect shoot.log().size == 8
  })
}

test "a tap for an old number, just after a frame, is told whose both are" {
  play(() => {
    shoot = beach()
    shoot.tap(:director, 1)
    wait(1m)
    shoot.tap(:ann, 2)
    expect shoot.tap(:bo, 1) fails e
      and e.message
        == "Director got there first, so frame 1 is logged once. "
          + "This tap wasn't logged, and frame 3 is next. Just now, Ann got there first with frame 2."
  })
}

test "three people tap at once and make one frame, and two are told whose it is" {
  play(() => {
    shoot = beach()
    crew = [copy shoot.ann, copy shoot.bo, copy shoot.director]
    replies = simulate(
      only: [],
      () => tasks.map_index(3, i => crew[i].post_call(shoot.first_try(:frame, 1))),
    )
    winner = ["Ann", "Bo", "Director"][replies.find_where(it => it.status() == 200) else never]
    expect shoot.log() == ["kept 1 {winner}"]
    expect replies.count(reply => reply.contains("{winner} got there first")) == 2
  })
}

test "for five seconds after a frame, anyone else is told whose it is, whichever number they send" {
  play(() => {
    shoot = beach()
    shoot.tap(:ann, 1)
    wait(4900ms)
    for number in [1, 2, 3] {
      expect shoot.tap(:bo, number) fails e and e.message.contains("Ann got there first")
    }

    wait(100ms)
    shoot.tap(:bo, 2)
    expect shoot.log() == ["kept 1 Ann", "kept 2 Bo"]
  })
}

test "two people tap at once for different numbers, and make one frame" {
  play(() => {
    shoot = beach()
    crew = [copy shoot.ann, copy shoot.bo]
    _ = simulate(
      only: [],
      () => tasks.map_index(2, i => crew[i].post_call(shoot.first_try(:frame, i + 1))),
    )
    expect shoot.log() == ["kept 1 Ann"]
  })
}

test "a server's clock that's set back doesn't lock the others out" {
  play(() => {
    shoot = beach()
    shoot.tap(:ann, 1)
    move_clock(-10m)
    shoot.tap(:bo, 2)
    expect shoot.log() == ["kept 1 Ann", "kept 2 Bo"]
  })
}

test "a frame can't be logged out of turn" {
  play(() => {
    shoot = beach()
    for number in [Int.min_value(), 0, 2, Int.max_value()] {
      expect shoot.tap(:ann, number) fails e and e.message.contains("isn't the next one")
    }

    expect shoot.log().is_empty()
  })
}

test "a stranger can't log a frame or read the log" {
  play(() => {
    (shoot, stranger) = (beach(), joined("mal"))
    expect stranger.send(shoot.first_try(:frame, 1)) fails e and e.kind is :forbidden
    expect stranger.send(Server.log_lines.all(shoot.id)) fails e and e.kind is :forbidden
    expect anonymous().send(shoot.first_try(:frame, 1)) fails e and e.kind is :signed_out
  })
}

test "a shot that's no longer on set takes no frames, and the next one starts from 1" {
  play(() => {
    shoot = beach()
    shoot.tap(:ann, 1)
    next = shoot.next_shot()
    expect shoot.tap(:ann, 2) fails e and e.message.contains("is no longer on set")
    next.tap(:bo, 1)
    expect shoot.log() == ["kept 1 Ann"] and next.log() == ["kept 1 Bo"]
  })
}

test "the crew may shoot on past the target and the cutoff" {
  play(() => {
    shoot = beach(heron(target: 1))
    wait(2h)
    for number in 1..=2 { shoot.tap(:ann, number) }
    expect shoot.log() == ["kept 1 Ann", "kept 2 Ann"]
  })
}

test "a frame is saved once, even if the server crashes or its disk fails" {
  play(() => {
    shoot = beach()
    call = shoot.first_try(:frame, 1)
    _ = simulate(() => shoot.ann.post_call(call))
    expect shoot.ann.send(call) == :logged
    kill()
    start([])
    expect shoot.log() == ["kept 1 Ann"]
  })
}

// ## Rewinds and breaks

test "a rewind returns the count to the last good frame, and keeps the rest in the log" {
  play(() => {
    shoot = beach()
    for number in 1..=3 { shoot.tap(:ann, number) }
    shoot.director.send(shoot.rewind_to(1))
    wait(5s)
    shoot.tap(:bo, 2, rewinds_seen: 1)
    expect shoot.log()
      == ["kept 1 Ann", "abandoned 2 Ann", "abandoned 3 Ann", "rewind 1 Director", "kept 2 Bo"]
    expect shoot.tap(:ann, 2, rewinds_seen: 1) fails e
      and e.message.starts_with("Bo got there first")
  })
}

test "only the director rewinds, and only to an earlier frame" {
  play(() => {
    shoot = beach()
    expect shoot.director.send(shoot.rewind_to(0)) fails e
      and e.message == "There are no frames to rewind."
    for number in 1..=2 { shoot.tap(:ann, number) }
    expect shoot.ann.send(shoot.rewind_to(1)) fails e
      and e.message == "Only the director can rewind."
    for last_good in [-1, 2, 3] {
      expect shoot.director.send(shoot.rewind_to(last_good)) fails e
        and e.message == "Choose a frame from 0 to 1."
    }

    expect shoot.log() == ["kept 1 Ann", "kept 2 Ann"]
  })
}

test "a tap from before a rewind doesn't bring the spoiled frame back" {
  play(() => {
    shoot = beach()
    shoot.tap(:ann, 1)
    shoot.director.send(shoot.rewind_to(0))
    expect shoot.tap(:bo, 1) fails e and e.message.contains("the director rewound")
    expect shoot.log() == ["abandoned 1 Ann", "rewind 0 Director"]
  })
}

test "a rewind from a screen that's behind doesn't abandon the frames that were shot again" {
  play(() => {
    shoot = beach()
    shoot.tap(:ann, 1)
    shoot.director.send(shoot.rewind_to(0))
    wait(5s)
    shoot.tap(:bo, 1, rewinds_seen: 1)
    expect shoot.director.send(shoot.rewind_to(0)) fails e
      and e.message.contains("has been rewound")
    expect shoot.log() == ["abandoned 1 Ann", "rewind 0 Director", "kept 1 Bo"]
  })
}

test "if a tap and a rewind race, the film ends at the last good frame either way" {
  play(() => {
    shoot = beach()
    for number in 1..=2 { shoot.tap(:ann, number) }
    wait(5s)
    _ = simulate(only: [], () => tasks.map_index(2, i => match i {
      0 => shoot.bo.post_call(shoot.first_try(:frame, 3))
      else => shoot.director.post_call(shoot.rewind_to(1))
    }))

    expect shoot.log().filter(line => line.starts_with("kept")) == ["kept 1 Ann"]
  })
}

test "two people who call a break make one, and there's none before the first frame" {
  play(() => {
    shoot = beach()
    shoot.call_break(:bo)
    shoot.tap(:ann, 1)
    shoot.call_break(:bo)
    shoot.call_break(:ann)
    expect shoot.log() == ["kept 1 Ann", "pause 1 Bo"]
  })
}

test "two directors rewind at once, and the second is told to check the log" {
  play(() => {
    shoot = beach()
    for number in 1..=3 { shoot.tap(:ann, number) }
    directors = [copy shoot.director, invited("Cy", :director).0]
    replies = simulate(
      only: [],
      () => tasks.map_index(2, i => directors[i].post_call(shoot.rewind_to(i + 1))),
    )
    winner = replies.find_where(reply => reply.status() == 200) else never
    expect replies[1 - winner].contains("has been rewound")
    expect shoot.log()[3..] == [["rewind 1 Director", "rewind 2 Cy"][winner]]
  })
}

test "someone who is demoted loses their rights at once, and their frames keep their name" {
  play(() => {
    (shoot, (cy, id)) = (beach(), invited("Cy", :director))
    shoot.director.send(Server.people.set_role(id, :crew))
    expect cy.send(shoot.first_try(:frame, 1)) == :logged
    expect cy.send(shoot.rewind_to(0)) fails e and e.kind is :forbidden
    shoot.director.send(Server.people.set_role(id, :waiting))
    expect cy.send(shoot.first_try(:frame, 2)) fails e and e.code == "waiting"
    expect cy.send(Server.log_lines.all(shoot.id)) fails e and e.code == "waiting"
    expect shoot.log() == ["kept 1 Cy"]
  })
}

// ## Marking a wait as a break

fn marks_in(shoot: Beach) -> List<Text> {
  shoot.lines().filter_map(line => Text("{line.status.name} {line.number} {try line.marked_by}"))
}

fn pace_in_seconds(shoot: Beach) -> Int? {
  pace = try shoot.ann.send(Server.board.show(shoot.id))?.forecast.pace
  (pace + 500ms) / 1s
}

test "a frame that took under two minutes or never had a time isn't marked, and says why" {
  play(() => {
    shoot = forgotten_break()
    wait(118s)
    shoot.tap(:ann, 7)
    shoot.call_break(:director)
    wait(10m)
    shoot.tap(:ann, 8)
    expect shoot.bo.send(shoot.mark(6)) fails e
      and e.message == "Nothing was marked, because frame 7 took less than two minutes."
    for (position, number) in [(0, 1), (8, 8)] {
      expect shoot.bo.send(shoot.mark(position)) fails e
        and e.message == "Nothing was marked, because frame {number} never had a time."
    }

    for position in [Int.min_value(), -1, 7, 9, Int.max_value()] {
      expect shoot.bo.send(shoot.mark(position)) fails e
        and e.kind is :invalid
        and e.message == "Nothing was marked, because there's no such frame."
    }

    expect marks_in(shoot).is_empty()
  })
}

test "a wait of exactly two minutes is marked, and one a millisecond shorter isn't" {
  play(() => {
    shoot = beach()
    start_at = Clock.now().round_down(1s)
    wait(5m)
    for index, after in [0s, 2m, 4m - 1ms] {
      shoot.ann_sends(KeptPress { press: shoot.press(:frame, index + 1), at: start_at + after })
    }

    shoot.bo.send(shoot.mark(1))
    expect shoot.bo.send(shoot.mark(2)) fails e and e.message.contains("less than two minutes")
    expect marks_in(shoot) == ["kept 2 Bo"]
  })
}

test "a wait is marked only while its shot is on set, and marks no other shot's" {
  play(() => {
    shoot = forgotten_break()
    next = shoot.next_shot()
    next.take_frames(6)
    expect shoot.bo.send(shoot.mark(5)) fails e
      and e.message == "Nothing was marked, because “Heron” is no longer on set."
    expect marks_in(shoot).is_empty()
    shoot.put_back_on_set()
    shoot.bo.send(shoot.mark(5))
    expect marks_in(shoot) == ["kept 6 Bo"] and marks_in(next).is_empty()

    // It's already as Ann asks.
    next.put_back_on_set()
    shoot.ann.send(shoot.mark(5))
    expect marks_in(shoot) == ["kept 6 Bo"] and pace_in_seconds(shoot) == 60
  })
}

test "an abandoned frame's wait is marked, and not that of the frame which took its number" {
  play(() => {
    shoot = forgotten_break()
    shoot.director.send(shoot.rewind_to(5))
    wait(3m)
    shoot.tap(:ann, 6, rewinds_seen: 1)
    shoot.bo.send(shoot.mark(5))
    expect marks_in(shoot) == ["abandoned 6 Bo"] and pace_in_seconds(shoot) == 84
  })
}

test "a mark stays on its frame when late frames are put before a break" {
  play(() => {
    shoot = beach()
    shoot.take_frames(1)
    wait(10m)
    shoot.call_break(:director)
    shoot.ann_sends(shoot.kept(:frame, 2, 5m))
    shoot.bo.send(shoot.mark(1))
    shoot.ann_sends(shoot.kept(:frame, 3, 4m))
    expect shoot.log() == ["kept 1 Ann", "kept 2 Ann", "kept 3 Ann", "pause 3 Director"]
    expect marks_in(shoot) == ["kept 2 Bo"] and pace_in_seconds(shoot) == 60
  })
}

test "two people mark one wait as a third taps, and there's one mark, one frame and no error" {
  play(() => {
    shoot = forgotten_break()
    wait(1m)
    replies = simulate(only: [], () => tasks.map_index(3, i => match i {
      0 => shoot.bo.post_call(shoot.mark(5))
      1 => shoot.director.post_call(shoot.mark(5))
      else => shoot.ann.post_call(shoot.first_try(:frame, 7))
    }))

    expect replies.all(reply => reply.status() == 200)
    expect marks_in(shoot) is ["kept 6 Bo"] | ["kept 6 Director"]
    expect shoot.log()[5..] == ["kept 6 Ann", "kept 7 Ann"]
  })
}

// A page may stay open through a deploy, so these scenes send what older releases' pages do. The
// oldest call `shooting.log_frame` and `call_break`, and later ones `presses.send` with no time.
// board.tests also plays generated days with the oldest.
import calls { ExportCall }
import tasks
import server/scenarios { anonymous, kill, start, wait }
import ./account { joined }
import ./frame_log { Tap }
import ./helpers { Beach, beach }
import ./main { play }
import ./presses
import ./shooting

with scenarios

fn Beach.old_tap(self, number: Int) -> ExportCall<()> {
  Server.shooting.log_frame(@id, Tap { number, rewinds_seen: 0 })
}

test "pages from two older releases share one log, and nothing of theirs is sent late" {
  play(() => {
    shoot = beach()
    shoot.take_frames(5)
    wait(1m)
    shoot.bo.send(shoot.old_tap(6))
    wait(2s)
    untimed = Server.presses.send(shoot.press(:frame, 7))
    expect shoot.director.send(untimed) fails e
      and e.message == "Bo got there first, so frame 6 is logged once."
    wait(58s)
    for _ in 0..2 { expect shoot.director.send(untimed) == :logged }
    shoot.bo.send(Server.shooting.call_break(shoot.id))
    expect shoot.log()[5..] == ["kept 6 Bo", "kept 7 Director", "pause 7 Bo"]
    expect not shoot.lines().any(line => line.is_late)
  })
}

test "two older pages and today's tap at once and make one frame, and two are told whose it is" {
  play(() => {
    shoot = beach()
    replies = simulate(only: [], () => tasks.map_index(3, i => match i {
      0 => shoot.ann.post_call(shoot.old_tap(1))
      1 => shoot.bo.post_call(shoot.old_tap(1))
      else => shoot.director.post_call(shoot.first_try(:frame, 1))
    }))

    winner = ["Ann", "Bo", "Director"][replies.find_where(it => it.status() == 200) else never]
    expect shoot.log() == ["kept 1 {winner}"]
    expect replies.count(reply => reply.contains("{winner} got there first")) == 2
  })
}

test "an older page is refused as today's is" {
  play(() => {
    shoot = beach()
    expect joined("mal").send(shoot.old_tap(1)) fails e and e.code == "waiting"
    expect anonymous().send(shoot.old_tap(1)) fails e and e.kind is :signed_out
    for number in [Int.min_value(), 0, 2, Int.max_value()] {
      expect shoot.ann.send(shoot.old_tap(number)) fails e
        and e.message.contains("isn't the next one")
    }

    _ = shoot.next_shot()
    expect shoot.ann.send(shoot.old_tap(1)) fails e and e.message.contains("is no longer on set")
    expect shoot.log().is_empty()
  })
}

// It has no receipt, so this relies on the key that a page sends with each try of a call.
test "an older page's frame is saved once, even if the server crashes or its disk fails" {
  play(() => {
    shoot = beach()
    same_call = shoot.ann.with_header("idempotency-key", "first-frame")
    _ = simulate(() => same_call.post_call(shoot.old_tap(1)))
    same_call.send(shoot.old_tap(1))
    kill()
    start([])
    expect shoot.log() == ["kept 1 Ann"]
  })
}

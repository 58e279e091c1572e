// These scenes call the server directly, as anyone could.
import tasks
import server/scenarios { kill, start, wait }
import ../share/press { Button }
import ./board
import ./helpers { Beach, beach }
import ./log_lines
import ./main { play }

with scenarios

// Ann has logged frames 1 and 2, and three minutes have passed.
fn two_frames_in() -> Beach {
  shoot = beach()
  shoot.take_frames(2)
  wait(3m)
  shoot
}

fn Beach.two_taps(self) -> Batch { [@kept(:frame, 3, 2m), @kept(:frame, 4, 1m)] }

test "kept taps are logged in order, as late, and with the times that they took" {
  play(() => {
    shoot = two_frames_in()
    expect shoot.bo.send(Server.presses.send_kept(shoot.two_taps())) == [:logged, :logged]
    expect shoot.log()[2..] == ["kept 3 Bo", "kept 4 Bo"]
    lines = shoot.ann.send(Server.log_lines.all(shoot.id))
    expect lines.map(line => line.is_late) == [true, true, false, false]
    expect lines.filter_map(line => line.took).map(took => took / 1s) == [60, 60, 60]
  })
}

test "a kept tap whose number is in the film says whose it is, and the later ones carry on" {
  play(() => {
    shoot = two_frames_in()
    shoot.tap(:bo, 3)
    batch = [shoot.kept(:frame, 2, 3m)] + shoot.two_taps()
    expect shoot.ann.send(Server.presses.send_kept(batch)) == [:already_mine, :taken("Bo"), :logged]
    expect shoot.log()[2..] == ["kept 3 Bo", "kept 4 Ann"]
  })
}

type Since = nothing | restart | rewind | new_shot | two_days

test "a press that has arrived counts as logged, whatever has happened when it's sent again" {
  play(() => {
    shoot = two_frames_in()
    (first, batch) = (shoot.kept(:pause, 3, 1s), shoot.two_taps())
    expect shoot.ann.send(Server.presses.send(first.press, first.at)) == :logged
    _ = shoot.ann.send(Server.presses.send_kept(batch))
    match each(Since.nothing, Since.restart, Since.rewind, Since.new_shot, Since.two_days) {
      :nothing => {}
      :restart => {
        kill()
        start([])
      }
      :rewind => shoot.director.send(shoot.rewind_to(2))
      :new_shot => _ = shoot.next_shot()
      :two_days => wait(48h)
    }

    before = shoot.log()
    expect shoot.ann.send(Server.presses.send_kept([first] + batch)) == [:logged, :logged, :logged]
    for at in [some(batch[0].at), none] {  // An older page gives no time.
      expect shoot.ann.send(Server.presses.send(batch[0].press, at)) == :logged
    }

    expect shoot.log() == before
  })
}

test "a press that was turned down stays so, even if its shot comes back" {
  play(() => {
    shoot = two_frames_in()
    (next, batch) = (shoot.next_shot(), shoot.two_taps())
    expect shoot.ann.send(Server.presses.send_kept(batch)) == [:off_set, :off_set]
    shoot.put_back_on_set()
    expect shoot.ann.send(Server.presses.send_kept(batch)) == [:off_set, :off_set]
    expect shoot.ann.send(Server.presses.send(batch[0].press, batch[0].at)) == :off_set

    // An older page gives no time, so its first try is taken to be prompt.
    expect shoot.ann.send(Server.presses.send(batch[0].press)) fails e and e.kind is :invalid
    expect shoot.frames_in_all_shots() == 2 and next.log().is_empty()
  })
}

test "a first try has the five seconds, and if it's refused it can still be kept" {
  play(() => {
    shoot = beach()
    shoot.tap(:ann, 1)
    expect shoot.bo.send(Server.presses.send(shoot.press(:frame, 2), Clock.now())) fails e
      and e.message == "Ann got there first, so frame 1 is logged once."
    expect shoot.bo.send(Server.presses.send_kept([shoot.kept(:frame, 2, 0s)])) == [:logged]
  })
}

test "a first try that's held up for over five seconds is judged and dated as a kept press" {
  play(() => {
    shoot = two_frames_in()
    (button, delay) = (each(Button.frame, Button.pause), each(4900ms, 5100ms))
    kept = shoot.kept(button, 3, delay)
    expect shoot.bo.send(Server.presses.send(kept.press, kept.at)) == :logged
    expect shoot.bo.send(Server.presses.send_kept([kept])) == [:logged]
    [_, _, line] = shoot.lines() else panic("it's logged once")
    expect line.is_late == (delay > 5s)
    expect (line.at - (if line.is_late { kept.at } else { kept.at + delay })).abs() < 50ms
  })
}

test "a held-up first try is matched by number alone, and if it's turned down it stays so" {
  play(() => {
    shoot = two_frames_in()
    [three, four] = shoot.two_taps()[..] else never
    shoot.tap(:bo, 3)
    expect shoot.ann.send(Server.presses.send(three.press, three.at)) == :taken("Bo")
    expect shoot.ann.send(Server.presses.send(four.press, four.at)) == :logged
    shoot.director.send(shoot.rewind_to(2))
    expect shoot.ann.send(Server.presses.send_kept([three, four])) == [:taken("Bo"), :logged]
  })
}

test "two tabs send Ann's taps while Bo sends his, and each number makes one frame" {
  play(() => {
    shoot = two_frames_in()
    (phones, batch) = ([copy shoot.ann, copy shoot.ann, copy shoot.bo], shoot.two_taps())
    fates = simulate(
      only: [],
      () => tasks.map_index(3, i => phones[i].send(Server.presses.send_kept(batch))),
    )
    (winner, won, lost) = if fates[2][0] is :logged { ("Bo", 2, 0) } else { ("Ann", 0, 2) }
    expect shoot.log()[2..] == ["kept 3 {winner}", "kept 4 {winner}"] and fates[0] == fates[1]
    expect fates[won] == [:logged, :logged] and fates[lost] == [:taken(winner), :taken(winner)]
  })
}

test "kept taps are saved once, even if the server crashes or its disk fails" {
  play(() => {
    shoot = two_frames_in()
    call = Server.presses.send_kept(shoot.two_taps())
    _ = simulate(() => shoot.ann.post_call(call))
    expect shoot.ann.send(call) == [:logged, :logged]
    kill()
    start([])
    expect shoot.log()[2..] == ["kept 3 Ann", "kept 4 Ann"]
  })
}

test "a break that late frames haven't ended isn't called a second time" {
  play(() => {
    shoot = two_frames_in()
    shoot.call_break(:director)
    _ = shoot.ann.send(Server.presses.send_kept(shoot.two_taps()))
    shoot.call_break(:director)
    _ = shoot.next_shot()
    shoot.put_back_on_set()
    expect shoot.log()[2..] == ["kept 3 Ann", "kept 4 Ann", "pause 4 Director"]
    expect shoot.bo.send(Server.board.show(none))?.is_rolling == false
  })
}

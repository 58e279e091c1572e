// A page may stay open through a deploy, so these scenes send what older releases' pages do. The
// oldest call `shooting.log_frame` and `call_break`, and later ones `presses.send` with no time.
import server/scenarios { wait }
import ./frame_log { Tap }
import ./helpers { beach }
import ./main { play }
import ./presses
import ./shooting

with scenarios

test "pages from two older releases share one log, and nothing of theirs is sent late" {
  play(() => {
    shoot = beach()
    shoot.take_frames(5)
    wait(1m)
    shoot.bo.send(Server.shooting.log_frame(shoot.id, Tap { number: 6, rewinds_seen: 0 }))
    wait(2s)
    untimed = Server.presses.send(shoot.press(:frame, 7))
    expect shoot.director.send(untimed) fails e
      and e.message == "Bo got there first, so frame 6 is logged once."
    wait(58s)
    for _ in 0..2 { expect shoot.director.send(untimed) == :logged }
    shoot.bo.send(Server.shooting.call_break(shoot.id))
    expect shoot.log()[5..] == ["kept 6 Bo", "kept 7 Director", "pause 7 Bo"]
    expect not shoot.lines().any(line => line.is_late)
  })
}

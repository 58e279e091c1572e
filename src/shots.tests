import json
import server/scenarios { anonymous, wait }
import ./account { joined, signed_in }
import ./board
import ./helpers { beach, heron }
import ./main { play }
import ./people { crew_member }

test "the crew see the shots that the director starts, and the newest is on set" with scenarios {
  play(() => {
    director = signed_in("director")
    first = director.send(Server.shots.start(heron()))
    second = director.send(Server.shots.start(heron()))
    listed = crew_member("ann").send(Server.shots.list())
    expect listed.map(shot => (shot.id, shot.is_on_set)) == [(second, true), (first, false)]
  })
}

test "only the director starts a shot, and only the crew see it" with scenarios {
  play(() => {
    expect crew_member("ann").send(Server.shots.start(heron())) fails e
      and e.message == "Only the director can start a shot."
    expect joined("mal").send(Server.shots.list()) fails e and e.kind is :forbidden
    expect anonymous().send(Server.shots.list()) fails e and e.kind is :signed_out
  })
}

test "only the director changes the target, or the shot on set" with scenarios {
  play(() => {
    shoot = beach()
    was = shoot.ann.send(Server.shots.one(shoot.id)).plan
    change = Edit.of(was, Plan { ..was, target: 5 })
    expect shoot.ann.send(Server.shots.change_plan(shoot.id, change)) fails e
      and e.message == "Only the director can change the plan."
    expect shoot.ann.send(Server.shots.shorten(shoot.id, Seen.of(was), 5)) fails e
      and e.message == "Only the director can change the target."
    expect shoot.ann.send(Server.shots.one(shoot.id)).plan == was
    expect shoot.ann.send(Server.shots.put_back_on_set(shoot.id)) fails e
      and e.message == "Only the director can choose the shot on set."
  })
}

test "the target can be changed after dusk, but not from a screen that's behind" with scenarios {
  play(() => {
    (shoot, director) = (beach(), signed_in("director"))
    was = director.send(Server.shots.one(shoot.id)).plan
    wait(2h)
    _ = director.send(Server.shots.change_plan(shoot.id, Edit.of(was, Plan { ..was, target: 5 })))
    stale = Edit.of(was, Plan { ..was, target: 9 })
    expect director.send(Server.shots.change_plan(shoot.id, stale)) fails e
      and e.code == "changed_elsewhere"
    expect director.send(Server.shots.shorten(shoot.id, Seen.of(was), 9)) fails e
      and e.code == "changed_elsewhere"
    expect director.send(Server.shots.one(shoot.id)).plan.target == 5
  })
}

test "a plan is refused if its cutoff has passed, or a number is out of range" with scenarios {
  play(() => {
    shoot = beach()
    was = shoot.director.send(Server.shots.one(shoot.id)).plan
    now = Clock.now().round_down(1ms)  // A transaction's time is in whole milliseconds.
    passed = Edit.of(was, Plan { ..was, cutoff: now })
    expect shoot.director.send(Server.shots.change_plan(shoot.id, passed)) fails e
      and e.field == "cutoff"

    // A Plan can't hold the bad numbers, so this writes the request by hand.
    for (target, rate, status) in [
      (1, 1, 200), (10_000, 60, 200), (0, 12, 400), (10_001, 12, 400), (24, 0, 400), (24, 61, 400),
    ] {
      plan = json.object()
        .text("title", "Crab")
        .text("cutoff", "{was.cutoff}")
        .int("target", target)
        .int("frame_rate", rate)
        .finish()
      expect shoot.director.post("/_calls/shots/start", "\{\"plan\":{plan}}").status() == status
    }
  })
}

test "the cut for a shot that's set aside is still enough once it's back on set" with scenarios {
  play(() => {
    shoot = beach(heron(light: 22m + 30s))
    shoot.take_frames(5)
    _ = shoot.next_shot()
    wait(2m)

    // It's 9:06, so the next frame can come at 9:07, and 16 of the 19 fit.
    expect shoot.ann.send(Server.board.show(shoot.id))?.forecast.outlook is some(:behind(_, 3))
    shoot.put_back_on_set()
    expect shoot.ann.send(Server.board.show(shoot.id))?.forecast.outlook is some(:behind(_, 3))
  })
}

import server/scenarios { anonymous }
import ./account { joined, signed_in }
import ./helpers { heron }
import ./main { play }
import ./people { crew_member }

test "the crew see the shots that the director starts, and the newest is on set" with scenarios {
  play(() => {
    director = signed_in("director")
    first = director.send(Server.shots.start(heron()))
    second = director.send(Server.shots.start(heron()))
    listed = crew_member("ann").send(Server.shots.list())
    expect listed.map(shot => (shot.id, shot.is_on_set)) == [(second, true), (first, false)]
  })
}

test "only the director starts a shot, and only the crew see it" with scenarios {
  play(() => {
    expect crew_member("ann").send(Server.shots.start(heron())) fails e
      and e.message == "Only the director can start a shot."
    expect joined("mal").send(Server.shots.list()) fails e and e.kind is :forbidden
    expect anonymous().send(Server.shots.list()) fails e and e.kind is :signed_out
  })
}

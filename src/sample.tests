import server/scenarios
import ./account { signed_in }
import ./board
import ./log_lines
import ./main { play }
import ./people { crew_member }

test "the director loads a sample that has abandoned frames, and is behind" with scenarios {
  play(() => {
    director = signed_in("director")
    expect director.send(Server.board.show(none)) is none
    director.send(Server.sample.load())
    shown = director.send(Server.board.show(none)) else never
    expect shown.forecast.made == 150 and shown.forecast.outlook is :behind(_, _)
    lines = director.send(Server.log_lines.all(shown.id))
    expect lines.count(line => line.status is :abandoned) == 18 + 4
    expect lines.all(line => line.at < Clock.now())
  })
}

test "the crew can't load the sample" with scenarios {
  play(() => {
    expect crew_member("ann").send(Server.sample.load()) fails e
      and e.message == "Only the director can load the sample shoot."
  })
}

import server/access_test { Customer }
import server/request_search
import server/scenarios { anonymous, wait }
import server/two_worlds
import ../share/press { Press }
import ./account { joined, signed_in }
import ./frame_log { Tap }
import ./helpers { heron }
import ./main { play }
import ./people { crew_member, invitation, invited }
import ./presses
import ./reset
import ./shooting
import ./shots

// These tests stand for anyone who can reach the server, so they use older pages' routes too.

// The whole crew works on the same shots, so this tests the roles. It finds each export by itself.
test "each route refuses the roles that may not use it" with scenarios {
  set_time_limit(5m)
  access_test.run(play, set_up_users, [:shared("/*")])
}

test "no request breaks a rule or panics" (seed: request_search.Seed) with scenarios {
  set_time_limit(5m)
  request_search.run(play, seed, set_up_users, requests: 250)
}

// This plays a scene twice, changing only a secret, and fails if any route then sends an outsider
// something different.
test "only a director can tell what someone's email address is" with scenarios {
  set_time_limit(5m)
  two_worlds.run(play, worlds => {
    (director, bo) = (signed_in("director"), crew_member("bo"))
    id = director.send(Server.shots.start(heron()))
    _ = worlds.secretly_either(
      owner: director,
      outsiders: [bo, anonymous()],
      () => director.post_call(Server.people.invite("Ann", "ann@example.com", :crew)),
      () => director.post_call(Server.people.invite("Ann", "amy@example.com", :crew)),
    )

    // The refusal of a second tap names someone, so try one.
    tap = Server.shooting.log_frame(id, Tap { number: 1, rewinds_seen: 0 })
    director.send(tap)
    expect bo.post_call(tap).contains("got there first")

    // A marked line names someone too.
    wait(2m)
    director.send(Server.shooting.log_frame(id, Tap { number: 2, rewinds_seen: 0 }))
    bo.send(Server.shooting.mark_break(id, 1))
  })
}

// Sign-ins are left out. A new shot's id uses up some of the simulation's random numbers, so the
// next session's random cookie differs, though nothing has leaked.
test "nobody outside the crew can tell that there's a shot" with scenarios {
  set_time_limit(5m)
  two_worlds.run(
    play,
    worlds => {
      (director, stranger) = (signed_in("director"), joined("mal"))
      (_, code) = invitation("eve", :waiting)
      _ = worlds.secretly(owner: director, outsiders: [stranger, anonymous()], () => {
        id = director.send(Server.shots.start(heron()))
        director.post_call(Server.shooting.log_frame(id, Tap { number: 1, rewinds_seen: 0 }))
      })

      // The test can't make up a position. privacy.stet proves the same refusal for a shot that's
      // there.
      expect stranger.post_call(Server.shooting.mark_break("a-shot", 0)).status() == 403

      // The test can't make up a mailed code.
      anonymous().send(Server.reset.set_password(code, "a-password"))
      _ = stranger.post_call(Server.reset.set_password(code, "a-password"))
    },
    except: ["POST /_calls/account/sign_in"],
  )
}

// What a role may use is listed after `except`, so that a route that's added later is refused too.
const closed_to_newcomers = """
  /_calls/* except /_calls/account/* /_calls/reset/* /_calls/session /_calls/sign_out
  """

const closed_to_crew = """
  {closed_to_newcomers} /_calls/shots/list /_calls/log_lines/all /_calls/board/show
  /_calls/shots/one /_calls/shooting/log_frame /_calls/shooting/call_break
  /_calls/presses/send /_calls/presses/send_kept /_calls/presses/server_time
  /_calls/shooting/mark_break
  """

// This is called for each of two names, on one server.
fn set_up_users(name: Str) -> Customer {
  (director, animator) = (signed_in("director"), crew_member(name))
  (newcomer, signed_out) = (joined("new-{name}"), joined("old-{name}"))
  expect signed_out.post("/_calls/sign_out", "").status() == 204
  (leaver, leaver_id) = invited("left-{name}", :director)
  director.send(Server.people.set_disabled(leaver_id, true))
  director.send(Server.people.withdraw(invitation("gone-{name}").0))

  // The search can't read mail, and a code only works once. This shows it one that's still unused.
  (_, code) = invitation("asked-{name}")
  expect animator.send(Server.reset.set_password(code, "short")) fails _

  id = director.send(Server.shots.start(heron()))
  animator.send(Server.shooting.log_frame(id, Tap { number: 1, rewinds_seen: 0 }))
  wait(2m)
  animator.send(Server.shooting.log_frame(id, Tap { number: 2, rewinds_seen: 0 }))
  animator.send(Server.shooting.mark_break(id, 1))
  press = Press { id: "a-break", shot_id: id, button: :pause, number: 3, rewinds_seen: 0 }
  expect animator.send(Server.presses.send(press)) == :logged
  Customer {
    people: [copy animator],
    staff: [director],
    staff_only: ["/_calls/people/*"],
    refused: [
      (signed_out, "/_calls/account/my_name"),
      (leaver, closed_to_newcomers),
      (newcomer, closed_to_newcomers),
      (animator, closed_to_crew),
    ],
  }
}

// The big button's first hold. For five seconds after someone else's frame, the server takes any
// tap to be for that same photo, so the button shows that frame.
import ../../src/board { Board, JustLogged }
import ./server_clock

// `frame` is someone else's, until its five seconds are over. The board may be slow to say so, and
// with no signal a screen opens with an old one.
pub helper five_seconds(board: Board) {
  var lapsed = if board.just_logged.map(time_left) == 0s { board.just_logged } else { none }
  pub live frame = if board.just_logged == @lapsed { none } else { board.just_logged }

  task count_down {
    restart on @frame, server_clock.last_heard

    counting = @frame else return
    await sleep(time_left(counting))
    @lapsed = counting
  }
}

fn time_left(frame: JustLogged) -> Duration {
  now = server_clock.earliest_now() else return frame.time_left
  max(min(frame.ends_at - now, frame.time_left), 0s)
}

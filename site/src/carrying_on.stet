// The board as it will be once this phone's kept presses have arrived.
import tab
import ../../share/outlook
import ../../share/press { KeptPress }
import ../../src/board { Board }
import ../../src/forecast { Forecast }
import ../../src/progress { Point }
import ./connection
import ./outbox
import ./server_clock

pub helper carrying_on(heard: Board) {
  var now = heard.now
  var is_silent = false

  pub live is_out_of_touch = connection.is_cut_off or @is_silent or not outbox.waiting.is_empty()

  pub live waiting =
    outbox.waiting.filter(item => item.press.shot_id == heard.id).map(item => item.as_kept())

  pub live board = if @is_out_of_touch { foresee(heard, @waiting, @now) } else { heard }

  // The page itself takes 40 seconds to notice a connection that has died with no sign.
  task listen {
    restart on heard.now, tab.visible

    @is_silent = false
    if not tab.visible { return }
    await sleep(server_clock.longest_silence)
    @is_silent = true
  }

  task keep_time {
    run while @is_out_of_touch
    restart on outbox.waiting, tab.visible

    loop {
      @now = server_clock.likely_now()
      await sleep(1s)
    }
  }
}

// The lines stay as they were heard. `time` is the phone's idea of the server's.
fn foresee(heard: Board, waiting: [KeptPress], time: Moment) -> Board {
  var board = copy heard
  now = max(max(time, heard.now), heard.standing.newest_frame else time)
  var finished_at = if heard.forecast.outlook is :finished(at) { some(at) } else { none }
  for kept in waiting {
    if not heard.is_on_set { break }
    at = board.standing.add(kept, now) else continue
    if finished_at is none and board.standing.made == heard.plan.target { finished_at = at }
    board.progress.push(Point { at, count: board.standing.made })
  }

  (made, pace) = (board.standing.made, board.standing.timings.pace())
  rolling_since = if heard.is_on_set { board.standing.rolling_since() } else { none }
  needed = max(heard.plan.target - made, 0)
  board.now = now.round_down(10s)
  board.next.number = made + 1
  board.is_rolling = rolling_since is not none
  board.forecast = Forecast {
    made,
    needed,
    pace,
    outlook: if needed == 0 {
      :finished(finished_at else now)
    } else {
      outlook.of(needed, pace, rolling_since else now, heard.plan.cutoff, now)
    },
  }

  board
}

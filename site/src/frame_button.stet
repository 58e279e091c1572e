// The one huge button.
import tab
import ../../src/board { Board, JustLogged }
import ../../src/frame_log { Tap }
import ../../src/log_lines { Line }
import ./outbox
import ./pressing
import ./server_clock

// A finger may already be on its way when the screen hears of someone else's frame, rewind or
// change of shot, however late that news is. So the button stays behind for this long, and the
// server refuses its tap and says why.
const hold_time = 2s

// The frame that a tap is for.
pub data Aim { shot_id: Text, tap: Tap }

// `settled` is the aim that the person has had time to see. The screen keeps it, since the button
// starts over with each shot.
pub view FrameButton(board: Board, edit settled: Aim?) {
  // A phone's clock may be wrong, so it's only read to time a tap.
  claim never uses Clock.now except [pressing.press]

  live same_photo = five_seconds(board)
  live just_logged = @same_photo.frame
  live waking = catching_up(board)

  live next = Aim { shot_id: board.id, tap: board.next }
  live before = @settled else @next
  live latest = latest_line(board)
  live is_new_shot = @before.shot_id != board.id
  live is_rewound = @before.tap.rewinds_seen != board.next.rewinds_seen
  live is_news = @is_rewound or (@before != @next and not @waking.is_old_news)
  live is_behind = @is_new_shot or (@is_news and @latest?.is_mine == false)
  live taps_waiting = outbox.waiting.count(item => item.press.button is :frame)
  live is_held = @just_logged is not none or @is_behind
  live aim = match @just_logged {
    some(frame) => Aim { shot_id: board.id, tap: frame.tap }
    none if @is_behind => @before
    none => @next
  }

  task settle {
    restart on @next

    if @is_behind { await sleep(hold_time) }
    @settled = @next
  }

  <button
    class="plain shutter"
    class.held={@is_held}
    on.click={await pressing.press(:frame, @aim.shot_id, @aim.tap)}
  >
    <span class="verb">
      if @is_held { "Frame " } else { "Log frame " }
    </span>
    <strong>"{@aim.tap.number}"</strong>
    <span class="hint">
      match @latest {
        _ if @just_logged is some(frame) => {
          " {frame.author} has logged frame {frame.tap.number}"
          if frame.tap.rewinds_seen != board.next.rewinds_seen { ", and it's been rewound" }
        }
        _ if @is_new_shot => " The director has changed shots"
        some(line) if line.status is :rewind and line.number == 0 => " Rewound to the start"
        some(line) if line.status is :rewind => " Rewound. Match the set to frame {line.number}."
        _ if @is_behind and @is_rewound => " The director has rewound the shot"
        some(line) if @is_behind => " {line.author} has logged frame {line.number}"
        _ if board.forecast.made > 0 and not board.is_rolling => " On a break until this frame"
        _ if @taps_waiting > 0 => {}
        else => " Tap once it's taken"
      }
    </span>
    if @taps_waiting > 0 {
      <span class="hint">" {@taps_waiting.with_noun("tap is", "taps are")} waiting"</span>
    }
  </button>
}

// The newest frame or rewind, unless this phone has kept a frame since.
fn latest_line(board: Board) -> Line? {
  line = try board.lines.first_where(it => it.status is not :pause)
  if line.number == board.forecast.made { line } else { none }
}

// Someone else's frame, until its five seconds are over. The board may be slow to say so, and with
// no signal a screen opens with an old one.
helper five_seconds(board: Board) {
  var lapsed = if board.just_logged.map(time_left) == 0s { board.just_logged } else { none }
  pub live frame = if board.just_logged == @lapsed { none } else { board.just_logged }

  task count_down {
    restart on @frame, server_clock.last_heard

    counting = @frame else return
    await sleep(time_left(counting))
    @lapsed = counting
  }
}

fn time_left(frame: JustLogged) -> Duration {
  now = server_clock.earliest_now() else return frame.time_left
  max(min(frame.ends_at - now, frame.time_left), 0s)
}

// Frames that were logged while the screen was hidden are no surprise to a finger.
helper catching_up(board: Board) {
  // What was next when the screen was last shown. It's none until the server has said.
  var woke_to: Tap? = board.next
  pub live is_old_news = @woke_to is none or @woke_to == board.next

  // The page refreshes the board by itself, but gives no sign of that if nothing has changed.
  task ask_on_waking {
    restart on tab.visible

    if not tab.visible { @woke_to = none }
    while tab.visible and @woke_to is none {
      @woke_to = (await Server.board.show(board.id))?.next catch _ {
        await sleep(2s)
        none
      }
    }
  }
}

// The big button's second hold. A finger may already be on its way when the screen hears of someone
// else's frame, rewind or change of shot, however late that news is. So the button stays as it was
// for two seconds, and the server refuses its tap and says why.
import tab
import ../../src/board { Board }
import ../../src/frame_log { Tap }
import ../../src/log_lines { Line }

const hold_time = 2s

// The frame that a tap is for.
pub data Aim { shot_id: Text, tap: Tap }

pub fn next_aim(board: Board) -> Aim { Aim { shot_id: board.id, tap: board.next } }

pub type News = new_shot | rewind | frame(Line)

// `seen` is what the button was for before the news.
pub data Surprise { news: News, seen: Aim }

// `settled` is the aim that the person has had time to see, and `on.settle` gives the next one.
pub helper two_seconds(board: Board, settled: Aim?, on.settle: Aim) {
  live next = next_aim(board)
  live waking = on_waking(board)
  pub live found = surprise_since(settled else @next, board, @waking.is_old_news)

  task settle {
    restart on @next

    if @found is not none { await sleep(hold_time) }
    on.settle(@next)
  }
}

// What someone else has done since the button was for `seen`, if that should hold it.
fn surprise_since(seen: Aim, board: Board, is_old_news: Bool) -> Surprise? {
  if seen.shot_id != board.id { return Surprise { news: :new_shot, seen } }
  line = try latest_line(board)
  if line.is_mine { return none }
  if seen.tap.rewinds_seen != board.next.rewinds_seen { return Surprise { news: :rewind, seen } }
  if seen.tap.number == board.next.number or is_old_news { return none }
  Surprise { news: if line.status is :rewind { :rewind } else { :frame(line) }, seen }
}

// The newest frame or rewind, unless this phone has kept a frame since.
pub fn latest_line(board: Board) -> Line? {
  line = try board.lines.first_where(it => it.status is not :pause)
  if line.number == board.forecast.made { line } else { none }
}

// Frames that were logged while the screen was hidden are old news, and no surprise to a finger.
helper on_waking(board: Board) {
  // What was next when the screen was last shown. It's none until the server has said.
  var woke_to: Tap? = board.next
  pub live is_old_news = @woke_to is none or @woke_to == board.next

  // The page refreshes the board by itself, but gives no sign of that if nothing has changed.
  task ask_what_is_next {
    restart on tab.visible

    if not tab.visible { @woke_to = none }
    while tab.visible and @woke_to is none {
      @woke_to = (await Server.board.show(board.id))?.next catch _ {
        await sleep(2s)
        none
      }
    }
  }
}

// The one huge button.
import widgets/toasts
import ../../src/board { Board }
import ../../src/frame_log { Tap }
import ../../src/shooting

// Two people rarely log one frame at the very same instant. If the button moved on as soon as the
// first tap arrived, the second would log a frame that was never taken. So after someone else's
// frame or rewind it stays behind for this long, and the server refuses its tap and says why.
const hold_time = 2s

pub view FrameButton(board: Board) {
  var settled = board.next
  live latest = board.lines.first_where(line => line.status is not :pause)
  live is_held = @settled != board.next and @latest?.is_mine == false
  live tap = if @is_held { @settled } else { board.next }

  task settle {
    restart on board.next

    if @is_held { await sleep(hold_time) }
    @settled = board.next
  }

  <button class="plain shutter" class.held={@is_held} on.click={await log_frame(board.id, @tap)}>
    <span class="verb">
      if @is_held { "Frame " } else { "Log frame " }
    </span>
    <strong>"{@tap.number}"</strong>
    <span class="hint">
      match @latest {
        some(line) if line.status is :rewind and line.number == 0 => " Rewound to the start"
        some(line) if line.status is :rewind => " Rewound. Match the set to frame {line.number}."
        some(line) if @is_held => " {line.author} has logged frame {line.number}"
        some(_) if not board.is_rolling => " On a break until this frame"
        else => " Tap once it's taken"
      }
    </span>
  </button>
}

fn log_frame(id: Text, tap: Tap) {
  await Server.shooting.log_frame(id, tap) catch error {
    // A lost connection keeps the page's own notice, which stays until it's dealt with.
    if error.kind is not :invalid { fail error }
    toasts.show(error.message, kind: :warning, duration: 8s)
  }
}

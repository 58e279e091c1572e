// The one huge button. It's for the next frame, unless one of two holds keeps it on an earlier one.
// A held button can still be pressed, so that whoever taps is told why that made no frame.
import ../../src/board { Board, JustLogged }
import ./outbox
import ./pressing
import ./same_photo { five_seconds }
import ./surprise { Aim, Surprise, latest_line, next_aim, two_seconds }

// Which frame the button is for, and what it says under that number.
data Face { aim: Aim, is_held: Bool, hint: Text? }

// The screen keeps `settled` for the second hold, since the button starts over with each shot.
pub view FrameButton(board: Board, edit settled: Aim?) {
  // A phone's clock may be wrong, so it's only read to time a tap.
  claim never uses Clock.now except [pressing.press]

  live same_photo_hold = five_seconds(board)
  live surprise_hold = two_seconds(board, @settled, on.settle: @settled = value)
  live taps_waiting = outbox.waiting.count(item => item.press.button is :frame)
  live face = match (@same_photo_hold.frame, @surprise_hold.found) {
    (some(frame), _) => held_for_photo(board, frame)
    (none, some(found)) => held_by_surprise(board, found)
    (none, none) => ready(board, @taps_waiting > 0)
  }

  <button
    class="plain shutter"
    class.held={@face.is_held}
    on.click={await pressing.press(:frame, @face.aim.shot_id, @face.aim.tap)}
  >
    <span class="verb">
      if @face.is_held { "Frame " } else { "Log frame " }
    </span>
    <strong>"{@face.aim.tap.number}"</strong>
    <span class="hint">
      if @face.hint is some(hint) { " {hint}" }
    </span>
    if @taps_waiting > 0 {
      <span class="hint">" {@taps_waiting.with_noun("tap is", "taps are")} waiting"</span>
    }
  </button>
}

fn held_for_photo(board: Board, frame: JustLogged) -> Face {
  var hint: Text = "{frame.author} has logged frame {frame.tap.number}"
  if frame.tap.rewinds_seen != board.next.rewinds_seen { hint += ", and it's been rewound" }
  Face { aim: Aim { shot_id: board.id, tap: frame.tap }, is_held: true, hint }
}

fn held_by_surprise(board: Board, found: Surprise) -> Face {
  hint: Text = match found.news {
    :new_shot => "The director has changed shots"
    :rewind => after_rewind(board) else "The director has rewound the shot"
    :frame(line) => "{line.author} has logged frame {line.number}"
  }

  Face { aim: found.seen, is_held: true, hint }
}

fn ready(board: Board, has_taps_waiting: Bool) -> Face {
  hint: Text? = if after_rewind(board) is some(advice) {
    advice
  } else if board.forecast.made > 0 and not board.is_rolling {
    "On a break until this frame"
  } else if not has_taps_waiting {
    "Tap once it's taken"
  } else {
    none
  }

  Face { aim: next_aim(board), is_held: false, hint }
}

// What the button says from a rewind until the next frame.
fn after_rewind(board: Board) -> Text? {
  line = try latest_line(board)
  if line.status is not :rewind { return none }
  if line.number == 0 { return "Rewound to the start" }
  "Rewound. Match the set to frame {line.number}."
}

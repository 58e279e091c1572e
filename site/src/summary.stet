// The answer to "will we make it?", and the three figures behind it.
import icons { Icon }
import notices { Notices }
import ../../src/board { Board }
import ./connection
import ./outbox
import ./words

// `heard_at` is when the server was last heard from, if the phone is out of touch.
pub view Summary(board: Board, heard_at: Moment?) {
  live verdict = verdict_on(board)

  <section class="summary" class.late={frames_to_cut(board) > 0} aria-label="Summary">
    <div class="verdict">
      match board.forecast.outlook {
        :finished(_) => <Icon name={icons.circle_check}/>
        :no_pace_yet | :in_time(_) => <Icon name={icons.sun}/>
        :behind(_, _) | :out_of_light => <Icon name={icons.sunset}/>
      }
      <h2>{@verdict.0}</h2>
      <p>{@verdict.1}</p>
    </div>
    <Figures board={board}/>
    <FilmStrip board={board}/>
    if heard_at is some(since) {
      <p class="out-of-touch">
        <b>"Out of touch since {words.clock(since, board.now)}."</b>
        " This has only this phone's taps since then."
        if outbox.is_unstored { " It can't store them, so keep this page open." }
      </p>
    }
    <ConnectionNotices/>
  </section>
}

// The page would put its own notices of a bad connection over the buttons. The summary says more,
// so they're left to screen readers. Any other notice is passed over, and is shown as usual.
view ConnectionNotices() {
  <Notices status class="sr-only">
    view show(notice) {
      is_sending = notice.kind is :waiting and not outbox.waiting.is_empty()
      if connection.means_cut_off(notice) or is_sending { "No signal." }
    }
  </Notices>
}

// Returns a headline, and a sentence to go under it.
fn verdict_on(board: Board) -> (Text, Text) {
  (cutoff, cut) = (board.plan.cutoff, frames_to_cut(board))
  cut_length = words.film_length(cut, board.plan.frame_rate)
  opening = if board.is_rolling { "At" } else { "Starting now, at" }
  at_pace = "{opening} {words.frame_time(board.forecast.pace else 0s)} a frame"
  match board.forecast.outlook {
    :finished(_) => ("That's a wrap", "You have every frame. The tide can have the set.")
    :no_pace_yet => (
      "The light goes in {words.span(cutoff - board.now)}",
      "Log two frames in a row, and you'll see when you're likely to finish.",
    )
    :in_time(finish) => (
      "You'll finish in daylight",
      "{at_pace}, you'll have {words.span(cutoff - finish)} to spare.",
    )
    :behind(finish, _) => (
      "Make the action {cut_length} shorter",
      "That's {words.frames(cut)}. {at_pace}, you'd finish {words.span(finish - cutoff)} after the light goes.",
    )
    :out_of_light => (
      "The light has gone",
      "To end here, the action must be {cut_length} shorter. That's {words.frames(cut)}.",
    )
  }
}

pub fn frames_to_cut(board: Board) -> Size {
  match board.forecast.outlook {
    :behind(_, cut) => cut
    :out_of_light => board.forecast.needed
    :finished(_) | :no_pace_yet | :in_time(_) => 0
  }
}

view Figures(board: Board) {
  (plan, forecast) = (board.plan, board.forecast)

  <dl>
    <div>
      <dt>"Film made"</dt>
      <dd class="figure">{words.film_length(forecast.made, plan.frame_rate)}</dd>
      <dd>"of {words.film_length(plan.target, plan.frame_rate)}"</dd>
    </div>
    <div>
      <dt>"Frames to go"</dt>
      <dd class="figure">{forecast.needed.with_commas()}</dd>
      <dd>"of {plan.target.with_commas()}"</dd>
    </div>
    <div>
      <dt>
        if forecast.outlook is :finished(_) { "Finished" } else { "Likely finish" }
      </dt>
      <dd class="figure">
        match forecast.outlook {
          :finished(at) | :in_time(at) | :behind(at, _) => "{words.clock(at, board.now)}"
          :no_pace_yet | :out_of_light => "–"
        }
      </dd>
      <dd>"light until " <b>{words.clock(plan.cutoff, board.now)}</b></dd>
    </div>
  </dl>
}

// The whole shot as a bar, with what's made at one end and what won't fit at the other.
view FilmStrip(board: Board) {
  target = board.plan.target

  <div class="strip" aria-hidden="true">
    <span class="made" style.width="{100 * min(board.forecast.made, target) / target}%"></span>
    <span class="cut" style.width="{(100 * frames_to_cut(board)).ceil_div(target)}%"></span>
  </div>
}

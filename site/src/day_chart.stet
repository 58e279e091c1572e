// The frames made through the day, and where the recent pace leads, against the coming dusk.
import locale
import ../../src/board { Board }
import ./words

// The plot's edges, in the picture's own units.
const left = 4
const right = 356
const top = 22
const bottom = 152

type Span = Duration where it > 0s
type Scale { start: Moment, span: Span, most_frames: Size }

fn Scale.new(board: Board, start: Moment, finish: Moment?) -> Scale {
  latest = max(board.plan.cutoff, finish else board.progress.last()?.at else start)

  // The extra tenth leaves some dusk in view, even for a crew that will finish well before it.
  length = max(latest - start, 1m)
  span = length + length / 10
  Scale {
    start,
    span,
    most_frames: max(board.plan.target, board.progress.map(it => it.count).max() else 0),
  }
}

fn Scale.x(self, at: Moment) -> Size {
  // Multiplying a Duration would stop at its largest value, which a mistyped year can reach.
  across = i128((at - @start).micros()) * (right - left) / @span.micros()
  left + Int(across.clamp(0, right - left))
}

fn Scale.y(self, frames: Size) -> Int {
  bottom - (F64(frames) * F64(bottom - top) / F64(@most_frames)).to_int_clamped(0, bottom - top)
}

pub view DayChart(board: Board) {
  start = board.progress.first()?.at else return
  finish = match board.forecast.outlook {
    :in_time(at) | :behind(at, _) => some(at)
    else => none
  }

  scale = Scale(board, start, finish)
  (target_y, made_y, now_x) =
    (scale.y(board.plan.target), scale.y(board.forecast.made), scale.x(board.now))

  <section>
    <h2>"The day so far"</h2>
    <svg
      viewBox="0 0 360 172"
      role="img"
      aria-label="Frames made through the day, and the forecast"
    >
      <Dusk
        x={scale.x(board.plan.cutoff)}
        label="Dusk {words.clock(board.plan.cutoff, board.now)}"
      />
      <line class="rule" x1={left} x2={right} y1={target_y} y2={target_y}/>
      <text x={left} y={target_y + 15}>{words.frames(board.plan.target)}</text>
      <line class="rule" x1={left} x2={right} y1={bottom} y2={bottom}/>
      <text x={left} y={bottom + 16}>{locale.moment_time(start)}</text>
      <polyline
        points={board.progress.map(it => Text("{scale.x(it.at)},{scale.y(it.count)}")).join(" ")}
      />
      if finish is some(at) {
        <line class="ahead" x1={now_x} y1={made_y} x2={scale.x(at)} y2={target_y}/>
        <circle class="now" cx={now_x} cy={made_y} r="4"/>
        <circle cx={scale.x(at)} cy={target_y} r="4"/>
        <text x={right} y={bottom + 16} text-anchor="end">"The dots are the forecast"</text>
      }
    </svg>
  </section>
}

view Dusk(x: Size, label: Str) {
  <rect class="dusk" x={x} y={top} width={right - x} height={bottom - top}/>
  <line class="cutoff" x1={x} x2={x} y1={top - 16} y2={bottom}/>
  if x > right / 2 {
    <text class="dusk-label" x={x - 5} y={top - 6} text-anchor="end">{label}</text>
  } else {
    <text class="dusk-label" x={x + 5} y={top - 6}>{label}</text>
  }
}

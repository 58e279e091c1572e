// The newest lines of the shared log.
import avatar { Avatar }
import icons { Icon }
import locale
import ../../share/press { KeptPress }
import ../../share/timings { shortest_markable_wait }
import ../../src/board { Board }
import ../../src/log_lines { Line }
import ../../src/shooting
import ./break_dialog { LongWait }
import ./words

pub view RecentLog(board: Board, waiting: [KeptPress], on.rewind: Int, on.mark: LongWait) {
  live may_rewind = board.may_direct and board.is_on_set

  <section aria-label="Log">
    <header><h2>"Log"</h2><a href="/shots/{board.id}/log">"Whole log"</a></header>
    if board.lines.is_empty() and waiting.is_empty() {
      <p class="empty">"No frames yet. Take the first one, and tap the button."</p>
    }
    <ol class="log" class.with-buttons={@may_rewind}>
      for kept in waiting.reversed() key kept.press.id { <WaitingLine kept={kept}/> }
      for line in board.lines {
        offer = wait_to_offer(board, line)
        <li class={line.status.name}>
          match line.status {
            :kept | :abandoned => <FrameLine line={line} shows_time={offer is none}/>
            :rewind => {
              <Icon name={icons.rewind}/>
              <span class="what">
                "{line.author} rewound to {words.frame_or_start(line.number)}"
              </span>
            }
            :pause => {
              <Icon name={icons.coffee}/>
              <span class="what">"{line.author} called a break" <LateMark line={line}/></span>
            }
          }
          <time>{locale.moment_time(line.at)}</time>
          if @may_rewind and line.status is :kept and line.number < board.forecast.made {
            <button
              class="ghost icon"
              aria-label="Rewind to frame {line.number}"
              on.click={on.rewind(line.number)}
            >
              <Icon name={icons.rewind}/>
            </button>
          }
          if line.marked_by is some(name) {
            <p class="wait"><small>{words.after_a_break(name)}</small></p>
          }
          if offer is some(wait) { <BreakOffer wait={wait} on.mark={on.mark(value)}/> }
        </li>
      }
    </ol>
  </section>
}

fn wait_to_offer(board: Board, line: Line) -> LongWait? {
  took = try line.took
  if not board.is_on_set or took < shortest_markable_wait { return none }
  LongWait { shot_id: board.id, position: line.position, number: line.number, took }
}

view FrameLine(line: Line, shows_time: Bool) {
  <Avatar name={line.author} aria-hidden="true"/>
  <span class="what">
    if line.status is :abandoned {
      <del><b>"Frame {line.number}"</b> " {line.author}"</del>
      <span class="sr-only">" (abandoned)"</span>
    } else {
      <b>"Frame {line.number}"</b> " {line.author}"
    }
    <LateMark line={line}/>
  </span>
  if shows_time and line.took is some(took) { <span class="took">{words.frame_time(took)}</span> }
}

view BreakOffer(wait: LongWait, on.mark: LongWait) {
  live is_on_its_way = Server.shooting.mark_break.pending.any(call => {
    call.args.id == wait.shot_id and call.args.position == wait.position
  })

  <p class="wait">
    <span class="took">{words.frame_time(wait.took)}</span>
    <button
      aria-label="That was a break before frame {wait.number}"
      disabled={@is_on_its_way}
      on.click={on.mark(wait)}
    >
      <Icon name={icons.coffee}/>"That was a break"
    </button>
    if @is_on_its_way { <small>"waiting"</small> }
  </p>
}

view LateMark(line: Line) {
  if line.is_late { " " <small>"sent late"</small> }
}

view WaitingLine(kept: KeptPress) {
  <li class="waiting">
    <Icon name={icons.hourglass}/>
    <span class="what">
      if kept.press.button is :frame { <b>"Frame {kept.press.number}"</b> } else { "Your break" }
      " " <small>"waiting"</small>
    </span>
    <time>{locale.moment_time(kept.at)}</time>
  </li>
}

// The screen that the crew keep open all day.
import icons { Icon }
import ../../src/account
import ../../src/board { Board }
import ../../src/sample
import ./break_dialog { BreakDialog, LongWait }
import ./carrying_on { carrying_on }
import ./controls { Controls, OffSet }
import ./day_chart { DayChart }
import ./frame_button { FrameButton }
import ./layout { Shell }
import ./recent_log { RecentLog }
import ./rewind_dialog { RewindDialog }
import ./summary { Summary }
import ./surprise { Aim }

// This follows the director from one shot to the next.
view OnSetScreen() at "/" in Shell {
  live on_set = await Server.board.show(none)
  live is_director = await Server.account.is_director()

  if @on_set is none { <EmptySet is_director={@is_director}/> }
  <AnyShot shown={@on_set}/>
}

// This stays with one shot, on set or not.
view ShotScreen(id: Text) at "/shots/{id}" in Shell {
  live found = await Server.board.show(id)

  <AnyShot shown={@found}/>
}

// The board starts over with each shot. The button's aim and the question about a wait have to
// outlast that, so they're kept here.
view AnyShot(shown: Board?) {
  var settled: Aim? = none
  var marking: LongWait? = none

  if shown is some(board) {
    <ShotBoard heard={board} settled={edit @settled} on.mark={@marking = value} key={board.id}/>
  }
  if @marking is some(wait) { <BreakDialog wait={wait} on.close={@marking = none}/> }
}

view ShotBoard(heard: Board, edit settled: Aim?, on.mark: LongWait) {
  var rewinding_to: Int? = none
  live ahead = carrying_on(heard)

  board = @ahead.board

  <title>{board.plan.title}</title>
  <main class="board">
    <header>
      <h1>{board.plan.title}</h1>
      if board.is_sample { <span class="badge">"Sample"</span> }
      if board.may_direct {
        <a class="button" href="/shots/{board.id}/plan" aria-label="Change the plan">
          <Icon name={icons.pencil}/><span class="wide-only">"Change the plan"</span>
        </a>
      }
    </header>
    <div class="top" class.with-button={board.is_on_set}>
      <Summary board={board} heard_at={if @ahead.is_out_of_touch { heard.now } else { none }}/>
      if board.is_on_set { <FrameButton board={board} settled={edit @settled}/> }
    </div>
    <div class="stack">
      if board.is_on_set {
        <Controls board={board} on.rewind={@rewinding_to = value}/>
      } else {
        <OffSet board={board}/>
      }
    </div>
    <div class="log-half">
      <RecentLog
        board={board}
        waiting={@ahead.waiting}
        on.rewind={@rewinding_to = value}
        on.mark={on.mark(value)}
      />
    </div>
    <div class="chart"><DayChart board={board}/></div>
    if @rewinding_to is some(suggested) {
      <RewindDialog board={board} suggested={suggested} on.close={@rewinding_to = none}/>
    }
  </main>
}

view EmptySet(is_director: Bool) {
  <main class="flow narrow">
    <div class="welcome">
      <Icon name={icons.sunrise}/>
      <h1>"Nothing is on set yet"</h1>
      if is_director {
        <p>"Say how long the shot is and when the light goes, and the crew can start logging."</p>
        <div class="row">
          <a class="button primary" href="/new-shot">"Start a shot"</a>
          <button on.click={await Server.sample.load()}>"Load the sample shoot"</button>
        </div>
      } else {
        <p>"The shot will appear here as soon as the director starts it."</p>
      }
    </div>
  </main>
}

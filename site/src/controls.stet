// The smaller buttons, under the big one.
import calls
import icons { Icon }
import router
import widgets/dialog
import ../../src/board { Board }
import ../../src/plan { FrameTarget }
import ../../src/shots
import ./pressing
import ./stay_awake { StayAwakeSwitch }
import ./summary { frames_to_cut }
import ./words

pub view Controls(board: Board, on.rewind: Int) {
  live cut = frames_to_cut(board)

  <div class="tools">
    <button
      disabled={not board.is_rolling}
      on.click={await pressing.press(:pause, board.id, board.next)}
    >
      <Icon name={icons.coffee}/>"Call a break"
    </button>
    if board.may_direct {
      <button disabled={board.forecast.made == 0} on.click={on.rewind(board.forecast.made - 1)}>
        <Icon name={icons.rewind}/>"Rewind"
      </button>
      if @cut > 0 and FrameTarget.of(board.plan.target - @cut) is some(target) {
        <ShortenButton board={board} target={target}/>
      }
    }
  </div>
  <StayAwakeSwitch/>
}

view ShortenButton(board: Board, target: FrameTarget) {
  live decision = calls.deciding_on(board.plan)

  // The forecast may move while the question is open. What's saved is what was asked.
  fn shorten(asked: FrameTarget, seen: calls.Seen<plan.Plan>) {
    question = "Shorten the shot to {words.film_length(asked, board.plan.frame_rate)}?"
    detail = "It will end at frame {asked}, in place of frame {board.plan.target}."
    if await dialog.confirm(question, detail, accept: "Shorten it") {
      await Server.shots.shorten(board.id, seen, asked)
    }
  }

  <button on.click={await shorten(target, @decision.seen)}>
    <Icon name={icons.scissors}/>"Shorten to {words.film_length(target, board.plan.frame_rate)}"
  </button>
}

// This takes the buttons' place while another shot is on set.
pub view OffSet(board: Board) {
  <div class="card stack">
    <p>"This shot isn't on set, so no frames can be logged for it."</p>
    if board.may_direct {
      <button
        on.click={
          await Server.shots.put_back_on_set(board.id)
          router.push("/")
        }
      >
        "Put it back on set"
      </button>
    }
  </div>
}

// The director picks the last good frame, and sees what that would cost before it's done.
import icons { Icon }
import widgets/dialog
import ../../src/board { Board }
import ../../src/shooting
import ./words

pub view RewindDialog(board: Board, suggested: Int, on.close) {
  var last_good: Int? = suggested

  // This doesn't follow the board, so the server notices a rewind that's made while this is open.
  var rewinds_seen = board.next.rewinds_seen
  live made = board.forecast.made

  fn step(by: i8) {
    typed = (@last_good else suggested).clamp(-1, @made)
    @last_good = (typed + by).clamp(0, max(@made - 1, 0))
  }

  <dialog.Dialog aria-label="Rewind the shot" on.close={on.close()}>
    <form
      on.submit={
        await Server.shooting.rewind(board.id, @last_good else return, @rewinds_seen)
        on.close()
      }
    >
      <h2>"Rewind the shot"</h2>
      <p>"Which is the last good frame? Choose 0 to start over."</p>
      <div class="stepper">
        <button type="button" aria-label="One frame earlier" on.click={step(-1)}>
          <Icon name={icons.minus}/>
        </button>
        <div>
          <input
            name="last_good"
            aria-label="Last good frame"
            inputmode="numeric"
            required
            value={edit @last_good}
          />
        </div>
        <button type="button" aria-label="One frame later" on.click={step(1)}>
          <Icon name={icons.plus}/>
        </button>
      </div>
      <output>
        if @last_good is some(number) and 0 <= number < @made {
          "{cost(number, @made, board.plan.frame_rate)}"
        }
      </output>
      <footer>
        <button type="button" on.click={on.close()}>"Cancel"</button>
        <button class="danger">"Rewind to here"</button>
      </footer>
    </form>
  </dialog.Dialog>
}

fn cost(last_good: Size, made: Size, frame_rate: Int) -> Text {
  next = last_good + 1
  lost = if next == made { "Frame {made}" } else { "Frames {next} to {made}" }
  length = words.film_length(made - last_good, frame_rate)
  "{lost} will be struck through, which is {length} of film. This can't be undone."
}

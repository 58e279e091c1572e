// The director picks the last good frame, and sees what that would cost before it's done.
import browser
import icons { Icon }
import widgets/dialog
import widgets/toasts
import ../../src/board { Board }
import ../../src/shooting
import ./outbox
import ./server_clock { PhoneClock }
import ./words

// A rewind waits this long for the presses that were made before it.
const time_for_presses = 30s

type Stage = choosing | waiting | given_up

pub view RewindDialog(board: Board, suggested: Int, on.close) {
  var last_good: Int? = suggested

  // This doesn't follow the board, so the server notices a rewind that's made while this is open.
  var rewinds_seen = board.next.rewinds_seen
  var stage = Stage.choosing
  var question: HTMLFormElement? = none
  live made = board.forecast.made
  live is_waiting = @stage is :waiting

  fn step(by: i8) {
    typed = (@last_good else suggested).clamp(-1, @made)
    @last_good = (typed + by).clamp(0, max(@made - 1, 0))
  }

  fn cancel() {
    @stage = :choosing
    on.close()
  }

  // A form takes no Cancel while its handler waits, so this waits instead, and then sends the form
  // again. It stops if the dialog goes, as at a change of shot.
  task send_after_presses {
    on_exit(() => {
      if @is_waiting {
        toasts.show("The rewind wasn't made.", kind: :warning, duration: 0s)
      }
    })

    loop {
      await until @is_waiting
      is_answered = await wait_for_answers()
      @stage = if is_answered { :choosing } else { :given_up }
      if is_answered and @question is some(question) { await question.request_submit() }
    }
  }

  <dialog.Dialog aria-label="Rewind the shot" on.close={cancel()}>
    <form
      on.mount={@question = element}
      on.submit={
        outbox.refresh()
        if not outbox.is_all_answered {
          @stage = :waiting
          return
        }

        @stage = :choosing
        await Server.shooting.rewind(board.id, @last_good else return, @rewinds_seen)
        on.close()
      }
    >
      <h2>"Rewind the shot"</h2>
      <p>"Which is the last good frame? Choose 0 to start over."</p>
      <div class="stepper">
        <button
          type="button"
          aria-label="One frame earlier"
          disabled={@is_waiting}
          on.click={step(-1)}
        >
          <Icon name={icons.minus}/>
        </button>
        <div>
          <input
            name="last_good"
            aria-label="Last good frame"
            inputmode="numeric"
            required
            readonly={@is_waiting}
            value={edit @last_good}
          />
        </div>
        <button
          type="button"
          aria-label="One frame later"
          disabled={@is_waiting}
          on.click={step(1)}
        >
          <Icon name={icons.plus}/>
        </button>
      </div>
      <output>
        if @last_good is some(number) and 0 <= number < @made {
          "{cost(number, @made, board.plan.frame_rate)}"
        }
      </output>
      match @stage {
        :choosing => {}
        :waiting => <p role="status">
          "Waiting for this phone's taps and breaks to be sent first."
        </p>
        :given_up => <p class="form-error" role="alert">
          "The rewind wasn't made, because this phone's taps and breaks couldn't be sent first. "
          "They're still kept."
        </p>
      }
      <footer>
        <button type="button" on.click={cancel()}>"Cancel"</button>
        <button class="danger" disabled={@is_waiting}>"Rewind to here"</button>
      </footer>
    </form>
  </dialog.Dialog>
}

// Returns whether this phone's presses, from any tab, were all answered in time.
fn wait_for_answers() -> Bool {
  began = PhoneClock.now()
  _ = await race(() => { await until outbox.is_all_answered }, () => await sleep(time_for_presses))

  // A sleeping phone's timers may stand still.
  outbox.is_all_answered and PhoneClock.now() - began <= time_for_presses
}

fn cost(last_good: Size, made: Size, frame_rate: Int) -> Text {
  next = last_good + 1
  lost = if next == made { "Frame {made}" } else { "Frames {next} to {made}" }
  length = words.film_length(made - last_good, frame_rate)
  "{lost} will be struck through, which is {length} of film. This can't be undone."
}

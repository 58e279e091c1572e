// The director's forms, for a new shot and for a change of plan.
import editing { Draft }
import router
import ../../src/plan { Plan }
import ../../src/shots
import ./layout { Field, Shell, shot_address }
import ./words

view NewShotScreen() at "/new-shot" in Shell {
  var suggested_cutoff = (Clock.now() + 4h).round_up(30m)
  var draft = Draft<Plan>.blank().preset((edit new) => new.cutoff.set(@suggested_cutoff))

  <title>"Start a shot"</title>
  <main class="flow narrow">
    <hgroup>
      <h1>"Start a shot"</h1>
      <p>"It goes on set at once, and everyone's phone moves to it."</p>
    </hgroup>
    <form
      class="card"
      edits={edit @draft}
      key="new"
      on.submit={
        _ = await Server.shots.start(form)
        router.push("/")
      }
    >
      <PlanFields plan={edit @draft}/>
      <footer><button class="primary">"Start the shot"</button></footer>
    </form>
  </main>
}

view PlanScreen(id: Text) at "/shots/{id}/plan" in Shell {
  live shot = await Server.shots.one(id)
  var draft = Draft.of(@shot.plan)

  fn leave() { router.push(shot_address(id, @shot.is_on_set)) }

  <title>"Change the plan"</title>
  <main class="flow narrow">
    <h1>"Change the plan"</h1>
    <form
      class="card"
      edits={edit @draft}
      key={id}
      on.submit={
        await Server.shots.change_plan(id, form)
        leave()
      }
    >
      <PlanFields plan={edit @draft}/>
      <footer>
        <button type="button" on.click={leave()}>"Cancel"</button>
        <button class="primary">"Save"</button>
      </footer>
    </form>
  </main>
}

view PlanFields(edit plan: Draft<Plan>) {
  <Field label="Shot" value={edit @plan.title} required/>
  <div class="columns">
    <Field label="Frames in the shot" inputmode="numeric" value={edit @plan.target} required/>
    <Field label="Frames a second" inputmode="numeric" value={edit @plan.frame_rate} required/>
  </div>
  <output>
    if @plan.target.value() is some(target) and @plan.frame_rate.value() is some(frame_rate) {
      "That makes {words.film_length(target, frame_rate)} of film."
    } else {
      "At 12 frames a second, 120 frames make 10 s of film."
    }
  </output>
  <Field label="The light goes at" type="datetime-local" value={edit @plan.cutoff} required/>
}

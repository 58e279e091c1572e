// What the scenes share.
import calls { Edit, ExportCall }
import uuid
import server/scenarios { TestClient, wait }
import ../share/press { Button, Fate, KeptPress, Press, PressId }
import ./account { UserName, signed_in }
import ./board
import ./log_lines { Line }
import ./people { crew_member }
import ./plan { Plan }
import ./presses
import ./sample
import ./shooting
import ./shots

// A shot at 12 frames a second, whose light goes after `light`.
pub fn heron(target: Int = 24, light: Duration = 1h) -> Plan {
  Plan { title: "Heron", target, cutoff: Clock.now() + light }
}

pub data Beach { director: TestClient, ann: TestClient, bo: TestClient, id: Text }

// A crew of three, with a shot on set.
pub fn beach(plan: Plan? = none) -> Beach {
  (director, ann, bo) = (signed_in("director"), crew_member("Ann"), crew_member("Bo"))
  id = director.send(Server.shots.start(plan else heron()))
  Beach { director, ann, bo, id }
}

pub table Who | label: Str {
  ann         | "Ann"
  bo          | "Bo"
  director    | "Director"
}

pub fn Beach.client(self, who: Who) -> TestClient {
  [copy @ann, copy @bo, copy @director][Int(who)]
}

// What the page sends for a new press, made just now. older_pages.tests has what it used to send.
pub fn Beach.first_try(
  self,
  button: Button,
  number: Int,
  rewinds_seen: Int = 0,
) -> ExportCall<Fate> {
  id = PressId.of("{uuid.v4(Random.bytes(16))}") else never
  Server.presses.send(Press { id, shot_id: @id, button, number, rewinds_seen }, Clock.now())
}

// Fails if the tap is refused.
pub fn Beach.tap(self, who: Who, number: Int, rewinds_seen: Int = 0) {
  fate = @client(who).send(@first_try(:frame, number, rewinds_seen))
  expect fate == :logged
}

// The break names the frame that their screen would be offering.
pub fn Beach.call_break(self, who: Who) {
  next = @client(who).send(Server.board.show(@id))?.next else never
  expect @client(who).send(@first_try(:pause, next.number, next.rewinds_seen)) == :logged
}

// This has the same id each time, for a scene that sends one press again.
pub fn Beach.press(self, button: Button, number: Int) -> Press {
  Press { id: "{button.name}-{number}", shot_id: @id, button, number, rewinds_seen: 0 }
}

pub fn Beach.kept(self, button: Button, number: Int, ago: Duration) -> KeptPress {
  KeptPress { press: @press(button, number), at: Clock.now() - ago }
}

pub fn Beach.ann_sends(self, kept: KeptPress) { _ = @ann.send(Server.presses.send_kept([kept])) }

pub fn Beach.rewind_to(self, last_good: Int, rewinds_seen: Int = 0) -> ExportCall<()> {
  Server.shooting.rewind(@id, last_good, rewinds_seen)
}

// With no rewind or break before it, frame 6 is at position 5.
pub fn Beach.mark(self, position: Int) -> ExportCall<()> {
  Server.shooting.mark_break(@id, position)
}

// The oldest line comes first.
pub fn Beach.lines(self) -> List<Line> { @director.send(Server.log_lines.all(@id)).reversed() }

// Here "kept" is the status of a frame that's in the film, and not a press that had to wait.
pub fn Beach.log(self) -> List<Text> {
  @lines().map(line => "{line.status.name} {line.number} {line.author}")
}

// Ann logs the first frames of the shot, a minute apart. A scene's clock starts at 9:00.
pub fn Beach.take_frames(self, count: Int) {
  for number in 1..=count {
    if number > 1 { wait(1m) }
    @tap(:ann, number)
  }
}

// The light goes at 9:45. Ann has logged frames 1 to 5 from 9:00 to 9:04, and frame 6 at 9:20.
pub fn forgotten_break() -> Beach {
  shoot = beach(heron(light: 45m))
  shoot.take_frames(5)
  wait(16m)
  shoot.tap(:ann, 6)
  shoot
}

pub fn Beach.next_shot(self) -> Beach {
  Beach { ..self, id: @director.send(Server.shots.start(Plan { ..heron(), title: "Crab" })) }
}

pub fn Beach.rename_ann(self, name: UserName) {
  _ = @ann.send(Server.account.rename(Edit.of("Ann", name)))
}

pub fn Beach.load_sample(self) { @director.send(Server.sample.load()) }

pub fn Beach.put_back_on_set(self) { @director.send(Server.shots.put_back_on_set(@id)) }

pub fn Beach.frames_in_all_shots(self) -> Int {
  @director.send(Server.shots.list()).sum(shot => shot.made)
}

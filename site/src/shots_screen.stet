// Every shot, newest first.
import ../../src/shots
import ./layout { Shell }

view ShotsScreen() at "/shots" in Shell {
  live listed = await Server.shots.list()

  <title>"Shots"</title>
  <main class="flow">
    <h1>"Shots"</h1>
    <ul class="list">
      for shot in @listed { <li><a href="/shots/{shot.id}">{shot.plan.title}</a></li> }
    </ul>
  </main>
}

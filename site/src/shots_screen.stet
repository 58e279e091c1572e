// Every shot, newest first.
import fields
import icons { Icon }
import locale
import router
import extra/data_table
import widgets/dialog
import ../../src/account
import ../../src/sample
import ../../src/shots { ListedShot }
import ./layout { Shell, shot_address }
import ./words

data Row {
  id: Text,
  title: Text,
  status: Text,
  film: Text,
  frames: Text,
  cutoff: Moment,
  is_on_set: Bool,
}

Row is fields.Fields

view ShotsScreen() at "/shots" in Shell {
  live listed = await Server.shots.list()
  live is_director = await Server.account.is_director()

  fn load_sample() {
    detail = "It goes on set, so everyone's phone moves to it. Your own shots are kept."
    if @listed.is_empty()
        or await dialog.confirm("Load the sample shoot?", detail, accept: "Load it") {
      await Server.sample.load()
      router.push("/")
    }
  }

  <title>"Shots"</title>
  <main class="flow">
    <header>
      <h1>"Shots"</h1>
      if @is_director {
        <a class="button primary" href="/new-shot"><Icon name={icons.plus}/>"Start a shot"</a>
      }
    </header>
    <ShotTable listed={@listed}/>
    if @is_director {
      <div><button on.click={await load_sample()}>"Load the sample shoot"</button></div>
    }
  </main>
}

view ShotTable(listed: List<ListedShot>) {
  live columns = [
    data_table.column("title", "Shot", cell_class: "wrap"),
    data_table.column("status", "Status"),
    data_table.column("film", "Film made", sortable: false),
    data_table.column("frames", "Frames", sortable: false),
    data_table.column("cutoff", "Light until"),
  ]
  live table = data_table.table(listed.map(row_for), row => row.id, @columns, is_paged: false)

  <data_table.Table table={@table} label="Shots" empty="There are no shots yet.">
    view cell(row, field) {
      match field {
        "title" => <a class="row-link" href={shot_address(row.id, row.is_on_set)}>{row.title}</a>
        "status" => <span class="badge" class.primary={row.is_on_set}>{row.status}</span>
        "cutoff" => "{locale.date_time(row.cutoff)}"
        else => "{@table.cell_text(row, field)}"
      }
    }
  </data_table.Table>
}

fn row_for(shot: ListedShot) -> Row {
  (plan, made) = (shot.plan, shot.made)
  Row {
    id: shot.id,
    title: plan.title,
    status: if shot.is_on_set {
      "On set"
    } else if made >= plan.target {
      "Finished"
    } else {
      "Set aside"
    },
    film: "{words.film_length(made, plan.frame_rate)} of {words.film_length(plan.target, plan.frame_rate)}",
    frames: "{made} of {plan.target}",
    cutoff: plan.cutoff,
    is_on_set: shot.is_on_set,
  }
}

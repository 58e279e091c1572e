// A shot's whole log, to look through or to take to the edit.
import browser
import csv
import fields
import icons { Icon }
import locale
import extra/data_table { DataTable }
import ../../src/log_lines { Line, Status }
import ../../src/shots
import ./layout { Shell, shot_address }
import ./words

data Row {
  position: Int,
  frame: Int,
  status: Text,
  author: Text,
  at: Moment,
  took: Duration?,
  marked_by: Text?,
  is_abandoned: Bool,
  is_late: Bool,
}

Row is fields.Fields

view LogScreen(id: Text) at "/shots/{id}/log" in Shell {
  live shot = await Server.shots.one(id)
  live lines = await Server.log_lines.all(id)

  <title>"Log of {@shot.plan.title}"</title>
  <main class="flow">
    <header>
      <hgroup>
        <h1>"Whole log"</h1>
        <p><a href={shot_address(id, @shot.is_on_set)}>{@shot.plan.title}</a></p>
      </hgroup>
      <button on.click={Files.download(File([frame_sheet(@lines)], "frames.csv"))}>
        <Icon name={icons.download}/>"Frame sheet"
      </button>
    </header>
    <LogTable lines={@lines}/>
  </main>
}

view LogTable(lines: List<Line>) {
  live columns = [
    data_table.column("frame", "Frame"),
    data_table.column("status", "Status", filter: true),
    data_table.column("author", "Who", filter: true),
    data_table.column("at", "Time", searchable: false),
    data_table.column("took", "Took", searchable: false),
  ]
  live table = data_table.table(lines.map(row_for), row => "{row.position}", @columns)

  <DataTable table={@table} label="Log" cards={false} empty="Nothing has been logged yet.">
    view cell(row, field) {
      match field {
        "frame" if row.is_abandoned => <del>{@table.cell_text(row, field)}</del>
        "at" => {
          "{locale.moment_time(row.at, :medium)}"
          if row.is_late { " " <small>"sent late"</small> }
        }
        "took" if row.marked_by is some(name) => {
          <small class="mark">{words.after_a_break(name)}</small>
        }
        "took" => "{row.took.map(words.frame_time) else "–"}"
        else => "{@table.cell_text(row, field)}"
      }
    }
  </DataTable>
}

table label(status: Status) -> Str {
  :kept      => "In the film"
  :abandoned => "Abandoned"
  :rewind    => "Rewind"
  :pause     => "Break"
}

fn row_for(line: Line) -> Row {
  Line { position, status, number, author, at, took, marked_by, is_late, .. } = line
  Row {
    position,
    frame: number,
    status: label(status),
    author,
    at,
    took,
    marked_by,
    is_abandoned: status is :abandoned,
    is_late,
  }
}

// The camera's card has every photo, so this lists them in order and says which belong in the film.
fn frame_sheet(lines: [Line]) -> Text {
  var sheet = csv.Writer.for_people(',')
  sheet.write_row(["Photo", "Frame", "Status", "Who", "Logged at"])
  for index, line in lines.reversed().filter(it => it.status is :kept | :abandoned) {
    sheet.write_row(["{index + 1}", "{line.number}", label(line.status), line.author, "{line.at}"])
  }

  "\u{feff}{sheet.take_text()}"  // Excel needs this mark to read accents.
}

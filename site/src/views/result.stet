// The sheet of a finished test.
import locale
import extra/data_table { column }
import ../rules/job { JobNumber }
import ../rules/sheet { Row, Sheet }
import ../rules/sign_off { Finish, SignOff }
import ../rules/units { star_row }
import ./masthead { Masthead }
import ./practice_notice { PracticeNotice }

pub view ResultSheet(sitting: SignOff, finish: Finish) {
  live words = Sheet(sitting, finish, locale.date(finish.day))

  <Masthead current={none}/>
  <main class="flow result {finish.outcome.name}-result" tabindex="-1" autofocus>
    <header>
      <h1>"Test {sitting.number}: {finish.outcome.words}"</h1>
    </header>
    if finish.outcome == :practice { <PracticeNotice/> }
    for reason in @words.missed { <p class="missed alert danger">{reason}</p> }
    <dl class="facts">
      for (label, fact) in @words.facts key label {
        <div><dt>{label}</dt><dd>{fact}</dd></div>
      }
    </dl>
    <Roofs number={sitting.number} rows={@words.rows}/>
  </main>
}

view Roofs(number: JobNumber, rows: List<Row>) {
  live columns = [
    column("towns", "Roof", sortable: false),
    column("lesson", "Lesson", sortable: false),
    column("signal", "True signal", sortable: false, numeric: true),
    column("stars", "Stars", sortable: false),
    column("steps", "Steps", sortable: false),
    column("card", "Card", sortable: false, cell_class: "wrap", has_data: false),
    column("debrief", "Debrief", sortable: false, has_data: false),
  ]

  live roofs = data_table.table(rows, row => "{row.place}", @columns)

  <data_table.Table table={@roofs} label="Roofs">
    view cell(row, field) {
      match field {
        "towns" => <span class="towns">"{row.place}. {row.towns}"</span>
        "stars" => <span role="img" aria-label="{row.stars} of 3 stars">{star_row(row.stars)}</span>
        "card" => <ul class="answers">
          for answer in row.card key answer.question {
            <li class.wrong={answer.given != answer.right}>
              "{answer.question}: {answer.given}"<strong>{answer.correction()}</strong>
            </li>
          }
        </ul>
        "debrief" => <a class="button small" href="?test={number}&roof={row.place}">
          "Replay roof {row.place}"
        </a>
        else => "{@roofs.cell_text(row, field)}"
      }
    }
  </data_table.Table>
}

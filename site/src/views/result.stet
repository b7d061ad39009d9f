// The sheet of a finished test.
import locale
import extra/data_table { column }
import widgets/toasts
import ../copier { Copier }
import ../progress
import ../rules/job { JobNumber }
import ../rules/sheet { Row, Sheet, list_others }
import ../rules/sign_off { Finish, SignOff }
import ../rules/units { star_row }
import ./masthead { Masthead }
import ./other_tests { OtherTests }
import ./practice_notice { PracticeNotice }

pub view ResultSheet(sitting: SignOff, finish: Finish) {
  live words = Sheet(sitting, finish, locale.date(finish.day))
  live text = @words.plain_text(list_others(progress.book, sitting.number))

  // A browser may refuse, as a phone does on a site with no HTTPS. The text then shows instead.
  var was_refused = false

  action copy_result() {
    skip if running

    @was_refused = (await Copier.write(@text)) is not :copied
    if not @was_refused {
      toasts.show("Copied. Paste it into a message to your trainer.", kind: :success)
    }
  }

  <Masthead current={:sign_off}/>
  <main class="flow result {finish.outcome.name}-result" tabindex="-1" autofocus>
    <header>
      <h1>"Test {sitting.number}: {finish.outcome.words}"</h1>
      <button class="primary" on.click={copy_result()}>"Copy result"</button>
    </header>
    if @was_refused {
      <label>
        "This browser wouldn't copy it. Select this text, and copy it yourself."
        <textarea readonly autofocus value={@text}></textarea>
      </label>
    }
    if finish.outcome == :practice { <PracticeNotice/> }
    for reason in @words.missed { <p class="missed alert danger">{reason}</p> }
    <dl class="facts">
      for (label, fact) in @words.facts key label {
        <div><dt>{label}</dt><dd>{fact}</dd></div>
      }
    </dl>
    <Roofs number={sitting.number} rows={@words.rows}/>
    <OtherTests number={sitting.number}/>
  </main>
  <toasts.ToastList/>
}

view Roofs(number: JobNumber, rows: List<Row>) {
  live columns = [
    column("towns", "Roof", sortable: false),
    column("lesson", "Lesson", sortable: false),
    column("signal", "True signal", sortable: false, numeric: true),
    column("stars", "Stars", sortable: false),
    column("steps", "Steps", sortable: false),
    column("card", "Card", sortable: false, cell_class: "wrap", has_data: false),
    column("debrief", "Debrief", sortable: false, has_data: false),
  ]

  live roofs = data_table.table(rows, row => "{row.place}", @columns)

  <data_table.Table table={@roofs} label="Roofs">
    view cell(row, field) {
      match field {
        "towns" => "{row.place}. {row.towns}"
        "stars" => <span role="img" aria-label="{row.stars} of 3 stars">{star_row(row.stars)}</span>
        "card" => <ul class="answers">
          for answer in row.card key answer.question {
            <li class.wrong={answer.given != answer.right}>
              "{answer.question}: {answer.given}"<strong>{answer.correction()}</strong>
            </li>
          }
        </ul>
        "debrief" => <a class="button small" href="?test={number}&roof={row.place}">
          "Replay roof {row.place}"
        </a>
        else => "{@roofs.cell_text(row, field)}"
      }
    }
  </data_table.Table>
}

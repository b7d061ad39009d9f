// The card that a test opens in place of the debrief. It shows nothing of how the roof went.
import ../progress
import ../rules/card { Card, Path, Pointing }
import ../rules/controls { End }
import ../rules/sign_off { RoofIndex, SignOff, roof_heading }
import ./masthead { Masthead }
import ./name_tag { NameTag }
import ./practice_notice { PracticeNotice }
import ./save_refusal { SaveRefusal }

pub view JobCard(sitting: SignOff, roof: RoofIndex, is_practice: Bool) {
  var job = sitting.job(roof)
  var dishes: List<Pointing?> = [none, none]
  var path: Path? = none
  var unsaved_tries = 0
  live answers = filled_in(@dishes[0], @dishes[1], @path)

  fn hand_in() {
    card = @answers else return
    if not progress.hand_in(sitting.number, roof, card) { @unsaved_tries += 1 }
  }

  <Masthead current={:sign_off}/>
  <main class="flow narrow" tabindex="-1" autofocus>
    <NameTag name={sitting.name}/>
    <h1>{roof_heading(sitting.number, roof)}</h1>
    if is_practice { <PracticeNotice/> }
    <form on.submit={hand_in()}>
      <hgroup>
        <h2>"Job card"</h2>
        <p>
          "You've locked off. How did things stand when you arrived, before you moved anything?"
        </p>
      </hgroup>
      for end in End.all {
        <fieldset class="question {end.name}">
          <legend>"The {@job.town(end)} dish was on"</legend>
          for choice in Pointing.all {
            <label>
              <input
                type="radio"
                name={end.name}
                checked={@dishes[Int(end)] == choice}
                on.change={@dishes[Int(end)] = choice}
              />
              "{if choice == :main_beam { "the" } else { "a" }} {choice.words}"
            </label>
          }
        </fieldset>
      }
      <fieldset class="question path">
        <legend>"The path was"</legend>
        for choice in Path.all {
          <label>
            <input type="radio" name="path" checked={@path == choice} on.change={@path = choice}/>
            {choice.words}
          </label>
        }
      </fieldset>
      <p class="muted">
        "Any aim outside the main beam counts as a side lobe. "
        "Blocked means that ground or trees took any signal. "
        "The card needs all three answers, and can't be changed once it's in."
      </p>
      <footer><button class="primary" disabled={@answers is none}>"Hand in"</button></footer>
      <SaveRefusal tries={@unsaved_tries}/>
    </form>
  </main>
}

fn filled_in(near: Pointing?, far: Pointing?, path: Path?) -> Card? {
  Card { near: try near, far: try far, path: try path }
}

// Ticks a good set of pieces for the hours that someone can spare.
import calls
import icons { Icon }
import ../../share/desk { Desk }
import ../../share/suggestion { is_a_guess, suggest }
import ../../share/units { Hours }
import ./ticks
import ./wording

pub view BudgetForm(desk: Desk) {
  fn tick_suggestion(budget: Hours) {
    pieces = suggest(desk, budget).pieces
    if pieces.is_empty() {
      fail calls.invalid("No paid service can be freed in {wording.hours(budget)}.")
    }

    ticks.replace_with(pieces, is_a_guess: is_a_guess(desk, budget))
  }

  <form class="row budget" on.submit={tick_suggestion(form)}>
    <label for="budget">"Hours to spare"</label>
    <div><input id="budget" name="budget" inputmode="decimal" required autocomplete="off"/></div>
    <button data-tip="Replaces your ticks with a set that fits">
      <Icon name={icons.lightbulb}/>"Suggest"
    </button>
  </form>
}

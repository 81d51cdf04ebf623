// Saves the ticked pieces as a plan.
import icons { Icon }
import router
import widgets/dialog { Dialog }
import ../../share/piece { Piece }
import ../../src/plans
import ./parts { Field, FormButtons }
import ./wording { piece_count }

pub view SavePlanButton(pieces: List<Piece>) {
  var is_open = false

  <button disabled={pieces.is_empty()} on.click={@is_open = true}>
    <Icon name={icons.bookmark}/>"Save as a plan"
  </button>
  if @is_open {
    <Dialog aria-label="New plan" on.close={@is_open = false}>
      <form
        on.submit={
          id = await Server.plans.add(pieces.map(it => it.id), form)
          router.push("/plans/{id}")
        }
      >
        <h2>"Save {piece_count(pieces.size)} as a plan"</h2>
        <p class="muted">"The whole desk will see it, and editors can protect any piece in it."</p>
        <Field label="Name" name="name" required autofocus autocomplete="off"/>
        <FormButtons submit="Save" on.cancel={@is_open = false}/>
      </form>
    </Dialog>
  }
}

// What a developer and an editor can each do to one piece.
import calls
import icons { Icon }
import router
import widgets/dialog { Dialog }
import ../../share/piece { Piece }
import ../../share/service { Service }
import ../../src/pieces
import ../../src/protections
import ../../src/retiring
import ./parts { FormButtons }
import ./piece_forms { EditPieceDialog }

pub view DeveloperButtons(piece: Piece, services: List<Service>) {
  live decision = calls.deciding_on(piece)
  live as_a_set: List<Piece> = [piece]
  live freezing = calls.deciding_on(@as_a_set)
  var is_editing = false

  action delete() {
    skip if running

    detail = "Delete it only if it was listed by mistake. Its services will no longer count it."
    if await dialog.confirm(
      "Delete “{piece.details.title}”?",
      detail,
      accept: "Delete it",
      is_destructive: true,
    ) {
      await Server.pieces.delete(@decision.seen)
      router.push("/pieces")
    }
  }

  <div class="row">
    if not piece.is_protected() {
      <button class="ghost" on.click={delete()}>"Delete"</button>
    }
    <button on.click={@is_editing = true}>"Edit"</button>
    if piece.is_freezable() {
      <button class="primary" on.click={await Server.retiring.freeze(@freezing.seen)}>
        <Icon name={icons.snowflake}/>"Mark frozen"
      </button>
    }
    if not piece.is_live() {
      <button on.click={await Server.retiring.thaw(@decision.seen)}>"Make live again"</button>
    }
  </div>
  if @is_editing {
    <EditPieceDialog piece={piece} services={services} on.close={@is_editing = false}/>
  }
}

pub view EditorButtons(piece: Piece) {
  live decision = calls.deciding_on(piece)
  var is_protecting = false

  action lift() {
    skip if running

    :protected(mark, reason) = piece.status else return
    detail = "{mark.person} wrote: “{reason}” Once it's lifted, developers can freeze the piece."
    question = "Lift the protection on “{piece.details.title}”?"
    if await dialog.confirm(question, detail, accept: "Lift it") {
      await Server.protections.lift(@decision.seen)
    }
  }

  if piece.is_freezable() {
    <button aria-label="Protect {piece.details.title}" on.click={@is_protecting = true}>
      <Icon name={icons.shield}/>"Protect"
    </button>
  }
  if piece.is_protected() {
    <button aria-label="Lift protection on {piece.details.title}" on.click={lift()}>
      "Lift protection"
    </button>
  }
  if @is_protecting {
    <ProtectDialog piece={piece} on.close={@is_protecting = false}/>
  }
}

view ProtectDialog(piece: Piece, on.close) {
  <Dialog aria-label="Protect this piece" on.close={on.close()}>
    <form
      key={piece.id}
      on.submit={
        await Server.protections.protect(piece.id, form)
        on.close()
      }
    >
      <h2>"Protect “{piece.details.title}”"</h2>
      <p class="muted">
        "It will stay interactive, and its services will keep running, until an editor lifts this."
      </p>
      <div>
        <label>
          "Why must it stay interactive?" <textarea name="reason" required autofocus></textarea>
        </label>
      </div>
      <FormButtons submit="Protect it" on.cancel={on.close()}/>
    </form>
  </Dialog>
}

// The dialogs in which a developer describes a piece.
import editing { Draft }
import widgets/dialog { Dialog }
import widgets/toasts
import ../../share/piece { Piece, PieceDetails }
import ../../share/service { Service }
import ../../src/pieces
import ./parts { Field, FormButtons }
import ./service_picker { ServicePicker }

pub view NewPieceDialog(services: List<Service>, on.close) {
  var draft = Draft<PieceDetails>.blank()

  <Dialog aria-label="New piece" on.close={on.close()}>
    <form
      edits={edit @draft}
      key={1}
      on.submit={
        _ = await Server.pieces.add(form)
        toasts.show("The piece has been added.", kind: :success)
        on.close()
      }
    >
      <h2>"New piece"</h2>
      <PieceFields details={edit @draft} services={services}/>
      <FormButtons submit="Add" on.cancel={on.close()}/>
    </form>
  </Dialog>
}

pub view EditPieceDialog(piece: Piece, services: List<Service>, on.close) {
  var draft = Draft.of(piece.details)

  <Dialog aria-label="Edit this piece" on.close={on.close()}>
    <form
      edits={edit @draft}
      key={piece.id}
      on.submit={
        await Server.pieces.update(piece.id, form)
        on.close()
      }
    >
      <h2>"Edit this piece"</h2>
      if piece.is_protected() {
        <p class="muted">
          "While it's protected, it keeps its title, its link and the services it has."
        </p>
      }
      <PieceFields details={edit @draft} services={services}/>
      <FormButtons submit="Save" on.cancel={on.close()}/>
    </form>
  </Dialog>
}

view PieceFields(edit details: Draft<PieceDetails>, services: List<Service>) {
  <Field label="Title" value={edit @details.title} required autofocus autocomplete="off"/>
  <ServicePicker label="Services it uses" ids={edit @details.service_ids} services={services}/>
  <Field label="Hours to freeze it" value={edit @details.hours} inputmode="decimal" required/>
  <Field label="Link (optional)" value={edit @details.link} inputmode="url" autocomplete="off"/>
  <div class="pair">
    <Field label="Year (optional)" value={edit @details.year} inputmode="numeric"/>
    <Field
      label="Views a month (optional)"
      value={edit @details.monthly_views}
      inputmode="numeric"
    />
  </div>
}

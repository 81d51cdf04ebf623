// The list of every piece, live or frozen.
import icons { Icon }
import ../../src/account
import ../../src/inventory
import ./import_button { ImportButton }
import ./layout { DeskLayout }
import ./piece_forms { NewPieceDialog }
import ./piece_table { PieceTable }

view PiecesScreen() at "/pieces" in DeskLayout {
  live me = await Server.account.me()
  live desk = await Server.inventory.whole_desk()
  var is_adding = false

  <title>"Pieces"</title>
  <header>
    <hgroup>
      <h1>"Pieces"</h1>
      <p>"Every interactive, what it runs on, and the work to make it a still page."</p>
    </hgroup>
    if @me.may_develop {
      <ImportButton listing={:pieces}/>
      <button class="primary" on.click={@is_adding = true}>
        <Icon name={icons.plus}/>"Add a piece"
      </button>
    }
  </header>
  <PieceTable
    desk={@desk}
    pieces={@desk.pieces}
    empty="No pieces have been listed yet."
    may_protect={@me.may_protect}
  />
  if @is_adding {
    <NewPieceDialog services={@desk.services} on.close={@is_adding = false}/>
  }
}

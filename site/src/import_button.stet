// The button and dialog for pasting in a spreadsheet of services or pieces.
import icons { Icon }
import widgets/dialog { Dialog }
import widgets/toasts
import ../../share/column { Column }
import ../../share/listing { Listing }
import ../../src/importing
import ./parts { FormButtons }

pub view ImportButton(listing: Listing) {
  var is_open = false

  <button on.click={@is_open = true}><Icon name={icons.clipboard_paste}/>"Import"</button>
  if @is_open {
    <ImportDialog listing={listing} on.close={@is_open = false}/>
  }
}

view ImportDialog(listing: Listing, on.close) {
  // Any edit of the rows clears this, so nobody agrees for a sheet that hasn't been checked.
  var unread: List<Column> = []

  action add_rows(pasted: Text, goes_ahead: Bool = false) {
    skip if running

    left_out = Set.of(if goes_ahead { @unread } else { [] })
    count = match listing {
      :services => await Server.importing.add_services(pasted, left_out: left_out)
      :pieces => await Server.importing.add_pieces(pasted, left_out: left_out)
    } catch error {
      if error.code != "unread_columns" { fail error }
      @unread = await Server.importing.unread_columns(listing, pasted)
      return
    }

    toasts.show("Imported {count.with_noun(listing.noun, listing.name)}.", kind: :success)
    await on.close()
  }

  <Dialog aria-label="Import {listing.name}" on.close={on.close()}>
    <form on.submit={add_rows(form)}>
      <h2>"Import {listing.name}"</h2>
      <p class="muted">
        "Paste from a spreadsheet or a CSV file. The first row names the columns: {listing.help()}"
      </p>
      <label>
        "Rows"
        <textarea
          class="pasted"
          name="pasted"
          placeholder={listing.example()}
          required
          autofocus
          on.input={@unread = []}
        ></textarea>
      </label>
      if not @unread.is_empty() { <UnreadColumns columns={@unread}/> }
      <FormButtons submit="Add them" on.cancel={on.close()}/>
    </form>
  </Dialog>
}

view UnreadColumns(columns: List<Column>) {
  live is_one = columns.size == 1

  <div class="alert warning unread" role="alert">
    <p>
      "Nothing has been imported yet. "
      if @is_one {
        "This column has something in it, but would be left out:"
      } else {
        "These columns have something in them, but would be left out:"
      }
    </p>
    <ul>
      for column in columns { <li>{column.label()}</li> }
    </ul>
    <p>"Correct the sheet and add it again, or:"</p>
    <button name="goes_ahead" value="true">
      "Go ahead without {if @is_one { "it" } else { "them" }}"
    </button>
  </div>
}

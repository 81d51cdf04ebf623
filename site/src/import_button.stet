// The button and dialog for pasting in a spreadsheet of services or pieces.
import icons { Icon }
import widgets/dialog { Dialog }
import widgets/toasts
import ../../src/importing
import ./parts { FormButtons }

pub table Listing | noun: Str | columns: Str | example: Str {
  services        | "service" | "Name and Cost (in dollars a month), and if you like, Purpose and Needs (with semicolons between the names of other services)." | "Name,Cost,Needs\nMap tiles,900,Database\nDatabase,600,"
  pieces          | "piece"   | "Title, Hours and Services (with semicolons between their names), and if you like, Link, Year and Views." | "Title,Hours,Services\nRent map,2.5,Map tiles; Database"
}

pub view ImportButton(listing: Listing) {
  var is_open = false

  <button on.click={@is_open = true}><Icon name={icons.clipboard_paste}/>"Import"</button>
  if @is_open {
    <ImportDialog listing={listing} on.close={@is_open = false}/>
  }
}

view ImportDialog(listing: Listing, on.close) {
  action add_rows(pasted: Text) {
    skip if running

    count = match listing {
      :services => await Server.importing.add_services(pasted)
      :pieces => await Server.importing.add_pieces(pasted)
    }

    toasts.show("Imported {count.with_noun(listing.noun, listing.name)}.", kind: :success)
    await on.close()
  }

  <Dialog aria-label="Import {listing.name}" on.close={on.close()}>
    <form on.submit={add_rows(form)}>
      <h2>"Import {listing.name}"</h2>
      <p class="muted">
        "Paste from a spreadsheet or a CSV file. The first row names the columns: {listing.columns}"
      </p>
      <label>
        "Rows"
        <textarea
          class="pasted"
          name="pasted"
          placeholder={listing.example}
          required
          autofocus
        ></textarea>
      </label>
      <FormButtons submit="Add them" on.cancel={on.close()}/>
    </form>
  </Dialog>
}

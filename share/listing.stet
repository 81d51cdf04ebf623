// What makes a pasted sheet one of services or of pieces.

// Each row names some services under `names_heading`, and an amount goes under each of `numbers`.
pub table Listing | noun: Str | names_heading: Str | numbers: List<Text> {
  services        | "service" | "needs"            | ["cost"]
  pieces          | "piece"   | "services"         | ["hours", "views"]
}

// The columns that an import reads.
pub table Listing.headings(self) -> List<Text> {
  :services => ["name", "cost", "purpose", "needs"]
  :pieces   => ["title", "hours", "services", "link", "year", "views"]
}

// The same columns, as the dialog describes them.
pub fn Listing.help(self) -> Text {
  match self {
    :services => "Name and Cost (in dollars a month), "
      + "and if you like, Purpose and Needs (with semicolons between the names of other services)."
    :pieces => "Title, Hours and Services (with semicolons between their names), "
      + "and if you like, Link, Year and Views."
  }
}

pub fn Listing.example(self) -> Text {
  match self {
    :services => "Name,Cost,Needs\nMap tiles,900,Database\nDatabase,600,"
    :pieces => "Title,Hours,Services\nRent map,2.5,Map tiles; Database"
  }
}

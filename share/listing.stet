// What makes a pasted sheet one of services or of pieces.

// An import reads the columns in `headings`, and those in `numbers` have an amount.
pub table Listing | noun: Str | headings: List<Text>                                    | numbers: List<Text> {
  services        | "service" | ["name", "cost", "purpose", "needs"]                    | ["cost"]
  pieces          | "piece"   | ["title", "hours", "services", "link", "year", "views"] | ["hours", "views"]
}

// The same columns, as the dialog describes them.
pub fn Listing.help(self) -> Text {
  match self {
    :services => "Name and Cost (in dollars a month), "
      + "and if you like, Purpose and Needs (with semicolons between the names of other services)."
    :pieces => "Title, Hours and Services (with semicolons between their names), "
      + "and if you like, Link, Year and Views."
  }
}

pub fn Listing.example(self) -> Text {
  match self {
    :services => "Name,Cost,Needs\nMap tiles,900,Database\nDatabase,600,"
    :pieces => "Title,Hours,Services\nRent map,2.5,Map tiles; Database"
  }
}

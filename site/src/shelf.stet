// The libraries that there are to choose from: three examples, and a place for one's own.

pub table Shelf | title: Str {
  imaging       | "Imaging"
  database      | "Database"
  kitchen       | "Kitchen"
  own           | "Your own"
}

const imaging: Str = embed "examples/imaging.txt"
const database: Str = embed "examples/database.txt"
const kitchen: Str = embed "examples/kitchen.txt"

// The listing as it is before anyone edits it.
pub fn Shelf.original(self) -> Text {
  match self {
    :imaging => imaging
    :database => database
    :kitchen => kitchen
    :own => ""
  }
}

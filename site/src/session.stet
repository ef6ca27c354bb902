// What the page knows, and every way to change it.
import ./notation/listing { read_listing }
import ./shelf { Shelf }

live listing = read_listing(Shelf.imaging.original())
pub live library = Frozen.of(@listing.library)

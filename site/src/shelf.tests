import ./notation/listing { read_listing }
import ./rules/gaps { find_gaps }
import ./rules/reach { Reach }
import ./rules/route { route_to }
import ./rules/tray { Tray }

// For each of an example's questions, how many calls it takes or what's missing.
fn answers(shelf: Shelf) -> List<Text> {
  listing = read_listing(shelf.original())
  listing.questions.map(question => {
    reach = Reach(Tray(Frozen.of(listing.library), question.have))
    match route_to(reach, question.goal) {
      some(route) => "{route.things.size - question.have.size}"
      none => find_gaps(reach, question.goal).map(gap => gap.missing.join(" + ")).join(" or ")
    }
  })
}

test "every line of every example can be read" {
  for shelf in Shelf.all { expect read_listing(shelf.original()).problems.is_empty() }
}

expect answers(:imaging) == ["6", "10", "5", "Credentials or ApiKey"]
expect answers(:database) == ["6", "7", "ConfigFile + Recipient"]
expect answers(:kitchen) == ["7", "4", "7", "Cane + Hen or Beets + Hen"]

import ./notation/listing { read_listing }
import ./rules/gaps { find_gaps }
import ./rules/helpers { calls }
import ./rules/reach { Reach }
import ./rules/route { route_to }
import ./rules/tray { Tray }

// For each of an example's questions, how many calls it takes or what's missing.
fn answers(shelf: Shelf) -> List<Text> {
  listing = read_listing(shelf.original())
  listing.questions.map(question => {
    reach = Reach(Tray(Frozen.of(listing.library), question.have))
    match route_to(reach, question.goal) {
      some(route) => "{route.things.size - question.have.size}"
      none => find_gaps(reach, question.goal).map(gap => gap.missing.join(" + ")).join(" or ")
    }
  })
}

test "every line of every example can be read" {
  for shelf in Shelf.all { expect read_listing(shelf.original()).problems.is_empty() }
}

expect answers(:imaging) == ["6", "10", "5", "Credentials or ApiKey"]
expect answers(:database) == ["6", "7", "ConfigFile + Recipient"]
expect answers(:kitchen) == ["7", "4", "7", "Cane + Hen or Beets + Hen"]

// The calls that answer each question, or that are drawn for each set of missing inputs.
fn ways(shelf: Shelf) -> List<Text> {
  listing = read_listing(shelf.original())
  listing.questions.flat_map(question => {
    reach = Reach(Tray(Frozen.of(listing.library), question.have))
    routes: List<Tray> = match route_to(reach, question.goal) {
      some(route) => [route]
      none => find_gaps(reach, question.goal).map(gap => gap.route)
    }

    routes.map(route => calls(route).join(" "))
  })
}

expect ways(:imaging) == [
  "open(0) sniff(1) decoder(2) decode(3, 1) Size.preview() thumbnail(4, 5)",
  "Font.system() fetch(0) body(3) sniff(4) decoder(5) decode(6, 4) palette(7) accent(8) "
    + "typeset(1, 2, 9) over(10, 7)",
  "list(0) load_all(1) Paper.a4() contact_sheet(2, 3) to_pdf(4)",
  "sign_in(1) open(0) sniff(3) decoder(4) decode(5, 3) upload(2, 6)",
  "exchange(1) resume(2) open(0) sniff(4) decoder(5) decode(6, 4) upload(3, 7)",
]

expect ways(:database) == [
  "connect(0) prepare(1) run(2, 3) columns(4) guess_axes(5) plot(4, 6)",
  "new Workbook() load(0) database(3) connect(4) select_all(1) run(5, 6) fill(2, 7)",
  "load(1) mail(3) new Workbook() database(3) connect(6) prepare(0) run(7, 8) fill(5, 9) "
    + "compose(4, 2, 10)",
]

expect ways(:kitchen) == [
  "mill(0) ferment(4, 1) knead(5, 4) simmer(3) curdle(2) stretch(8, 1) top(6, 7, 9)",
  "grind(0) pull_shot(3, 1) steam(2) pour(4, 5)",
  "mill(0) ferment(3, 1) knead(4, 3) skim(2) churn(6) laminate(5, 7) roll_up(8)",
  "wait(3) refine(2) mill(0) skim(1) churn(7) whisk(4, 5, 6, 8) bake(9)",
  "wait(3) boil_down(2) mill(0) skim(1) churn(7) whisk(4, 5, 6, 8) bake(9)",
]

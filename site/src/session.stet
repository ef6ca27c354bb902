// Which shelf is open, and all that the page works out from its saved work.
import storage
import ./notation/listing { read_listing }
import ./rules/avoidance
import ./rules/outlook { Outlook, outlook_for }
import ./rules/reach { Reach }
import ./rules/tray { Call }
import ./saving
import ./shelf { Shelf }

// Each tab keeps to its own shelf, and a new tab opens at the one that was chosen last.
live last_shelf = storage.slot<Text>("shelf", "")
pub var shelf = Shelf.from_name(@last_shelf.value) else Shelf.imaging

pub fn switch_to(chosen: Shelf) {
  if chosen == @shelf { return }
  @shelf = chosen
  @last_shelf.set(chosen.name)
}

// The source has a live value of its own, so that it's only read again when it has changed.
live source = saving.source_on(@shelf)
pub live listing = read_listing(@source)
pub live library = Frozen.of(@listing.library)

live opened = saving.work_on(@shelf).opened(@library)
pub live workspace = @opened.workspace
pub live tray = @opened.tray
pub live goal = @opened.goal
pub live chosen_names = @workspace.names

live avoided_signatures = @workspace.avoided
live avoided_ids = avoidance.avoided_ids(@library, @avoided_signatures)
pub live avoided = avoidance.list_avoided(@library, @avoided_signatures)
pub live reach = Reach(@tray, avoided: @avoided_ids)

// The calls of the workspace's plan, which is the rest of a suggestion that's being followed.
pub live planned: List<Call> = if @workspace.planned_trail() is some(whole) {
  whole.replay(@library).things[@tray.things.size..].filter_map(thing => thing.call)
} else {
  []
}

pub live answer: Outlook? = @goal.map(name => outlook_for(@reach, name, @planned))

// The tray with any suggested calls added, those calls, and the ids of their functions.
pub live sequence = if @answer is some(:route(route)) { route } else { @tray }
pub live suggested_calls = @sequence.things[@tray.things.size..].filter_map(thing => thing.call)
pub live suggested = @suggested_calls.map(call => call.function)

// Where dives are kept. Any tab's move replaces the dive that the browser keeps, so each tab keeps
// its own as well.
import storage
import ./rules/lexicon { Lexicon }
import ./rules/logbook { Logbook }
import ./rules/offer { Offer, Save }

live in_browser = storage.slot<Logbook?>("dive", none)
live in_tab = storage.slot<Logbook?>("tab-dive", none, area: :session, shows_notice: false)

pub fn keep(take logbook: Logbook) {
  keep_in_tab(logbook)
  @in_browser.set(logbook)
}

pub fn keep_in_tab(take logbook: Logbook) { @in_tab.set(logbook) }

pub fn offer(words: Lexicon) -> Offer {
  own = save_of(@in_tab.value, @in_tab.is_unreadable or @in_tab.found is not none)
  latest = save_of(@in_browser.value, @in_browser.is_unreadable or @in_browser.found is not none)
  Offer.from_saves(own, latest, words)
}

fn save_of(logbook: Logbook?, is_there: Bool) -> Save {
  if logbook is some(read) { :written(read) } else if is_there { :unreadable } else { :missing }
}

// Reads what a page shows, and works its controls.
import test_tabs { BrowserTab, css }
import ./club { Club }

// What Ann's page says, with plain spaces.
pub fn shown(club: Club, selector: Str) -> List<Text> {
  tab = club.open_tab(club.ann)
  texts = tab.texts(css(selector)).map(text => text.replace("\u{202f}", " "))
  tab.close()
  texts
}

// The committee, from the top down.
pub fn committee(club: Club) -> Text {
  shown(club, ".committee :is(.title, .holder, .badge:not(.seats))").join(" / ")
}

// Gives a line for each of an office's seats that shows its figures.
pub fn figures(tab: BrowserTab, race: Int) -> List<Text> {
  List.filled_by(tab.count(css("#race-{race} .seat")), turn => {
    seat = "#race-{race} .seat:nth-of-type({turn + 1})"
    (names, votes) = (tab.texts(css("{seat} .score .name")), tab.texts(css("{seat} .votes")))
    List.filled_by(names.size, i => "{names[i]} {votes[i].cut(' ').0}").join(", ")
  })
}

// Gives each election's badge and button, from a tab that's on the first screen.
pub fn listing(tab: BrowserTab) -> List<Text> {
  tab.reload()
  tab.texts(css(".elections .badge, .elections .button"))
}

// Moves a row of a sortable list up one place, with the keyboard.
pub fn move_up(tab: BrowserTab, row: Str) {
  tab.press_in("Move {row}", "space")
  tab.press("up")
  tab.press("space")
}

// What the page tests share.
import json
import test_tabs { BrowserTab, css, open_blank_tab }
import ./rules/examples { tower }
import ./rules/piece { Piece }
import ./rules/plan { Plan, Pot }
import ./rules/posts
import ./rules/studio { Studio }

// The tower of examples.tests: two round shelves and two left halves, with a radius of 250. Its
// posts are picked afresh for these pots. A firing costs $40.
pub fn studio_with(pots: List<Pot>, cart: List<Piece>) -> Studio {
  load = posts.restack(Plan { ..tower(), pots })
  Studio(pots.map(pot => pot.piece) + cart, load, cost: 4000, next_id: 100)
}

pub fn open_studio(saved: Studio) -> BrowserTab {
  tab = open_blank_tab()
  tab.store(:local, "studio", json.encode(saved))
  tab.visit("/")
  tab
}

pub fn named(name: Str, take piece: Piece) -> Piece { Piece { ..piece, name } }

// These attributes of the one element that the selector matches.
pub fn attributes(tab: BrowserTab, selector: Str, names: [Str]) -> List<Text> {
  names.map(name => tab.attribute(css(selector), name) else "none")
}

// Where the middle of a piece is drawn on the chosen shelf.
pub fn center_of(tab: BrowserTab, name: Str) -> List<Text> {
  attributes(tab, ".pot[aria-label='{name}'] .label", ["x", "y"])
}

// What the page tests read back from the page.
import json
import test_tabs { BoundingBox, BrowserTab, TestColor, css, wait }
import ../rules/day { Day }
import ../rules/journal { Journal }
import ./canvas { color_at, seat_xs }

pub fn saved_day(tab: BrowserTab) -> Journal {
  json.decode<Journal>(tab.stored(:unsent, "journal") else panic("no day is saved"))
}

pub fn smells(tab: BrowserTab) -> List<Text> { tab.texts(css(".smell b")) }

pub fn suspicions(tab: BrowserTab) -> List<Text> { tab.texts(css(".suspicion b")) }

// This is empty if there's no cover.
pub fn cover(tab: BrowserTab) -> List<Text> { tab.texts(css(".cover h2")) }

// Each row of the standings as its place, name and total, as in "1 Siti $21". The final results are
// within "dialog".
pub fn hauls(tab: BrowserTab, within: Str = "aside") -> List<Text> {
  tab.texts(css("{within} .ranking :is(.place, .who, b)")).chunks(3).map(row => row.join(" "))
}

// What `hauls` should read on this day, by the rules.
pub fn hauls_on(day: Day) -> List<Text> {
  day.standings().map(it => "{it.place} {day.players.label(it.passenger)} ${it.haul.total()}")
}

// What it should read for a lone player, until the first ride's ending is shown.
pub const first_hauls: List<Text> = [
  "1 You $4", "1 Auntie Mei $4", "1 Uncle Raj $4", "1 Siti $4", "1 Mr Tan $4",
]

// What a player or a screen reader could notice.
pub data Appearance {
  words: Text,
  mark_counts: List<Int>,
  chart: List<BoundingBox>,
  card_colors: List<TestColor>,
}

pub fn appearance(tab: BrowserTab) -> Appearance {
  marks = ["*", "[class]", ".suspect", ".urgent", ".won", ".lost", ".swap", ".durian", ".aired"]
  Appearance {
    words: tab.screen(),
    mark_counts: marks.map(mark => tab.count(css(mark))),
    chart: tab.bounding_boxes(css(".trail *")),
    card_colors: seat_xs.map(x => color_at(tab, x, 340.0)),
  }
}

// What the next friend to hold the device could notice. `highlights` is whatever has the focus or
// is lit up by the pointer.
pub data Look { appearance: Appearance, highlights: List<Text> }

// This first waits for a new frame.
pub fn look(tab: BrowserTab) -> Look {
  wait(600ms)
  Look {
    appearance: appearance(tab),
    highlights: tab.texts(css(":focus, .move:hover, .plate button:hover, .aiming")),
  }
}

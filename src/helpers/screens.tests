// Reads back what a screen shows.
import test_tabs { BrowserTab, css }

// Each row of a table, with a bar between its cells, and without its avatar's initials.
pub fn rows(tab: BrowserTab, table: Str) -> List<Text> {
  width = tab.count(css("{table} thead th"))
  names = tab.texts(css("{table} .owner-name > span:last-child"))
  cells = tab.texts(css("{table} tbody :is(td, th)")).filter(it => not it.is_empty())
  List.filled_by(
    names.size,
    i => "{names[i]} | {cells[i * width + 1..(i + 1) * width].join(" | ")}",
  )
}

// Each part of a bar, as its kind, its size and its name.
pub fn segments(tab: BrowserTab, bar: Str) -> List<Text> {
  List.filled_by(tab.count(css("{bar} .segment")), i => {
    segment = css("{bar} .segment:nth-child({i + 1})")
    kind = (tab.attribute(segment, "class") else "").replace("segment ", "")
    size = (tab.attribute(segment, "style") else "").replace("flex-grow: ", "").replace(";", "")
    "{kind} {size} {(tab.attribute(segment, "data-tip") else "").cut(':').0}"
  })
}

// Each line of the payments' history, without the date that's beside it.
pub fn history(tab: BrowserTab) -> List<Text> {
  tab.texts(css(".payment-history li > div:not(:has(*)), .payment-history li > div > *"))
}

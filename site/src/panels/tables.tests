import test_tabs { BrowserTab, open_tab }
import ../pages

with test_tabs

// Each row has what the rope runs over, its bend, and what that adds.
fn shown_bends(tab: BrowserTab) -> List<List<Text>> {
  columns = [1, 2, 3].map(number => pages.column(tab, ".bends", number))
  List.filled_by(columns[0].size, row => columns.map(cells => cells[row]))
}

test "the bends are listed from the top down, and can be sorted by what they add" {
  tab = open_tab("/")
  tab.click("Bends in the rope")
  expect shown_bends(tab).size == 11 and shown_bends(tab)[0][0] == "Sharp edge at 13.9 m"
  tab.click("Adds")
  expect shown_bends(tab)[0] == ["Clip 4", "3°", "+1%"]
  tab.click("Adds")
  expect shown_bends(tab)[..2]
    == [["Edge at 4.0 m", "47°", "+57%"], ["Sharp edge at 7.7 m", "38°", "+44%"]]
}

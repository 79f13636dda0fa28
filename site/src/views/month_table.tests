import test_tabs
import ../visits { open_board, read_all }

with test_tabs

test "the table and its download give the projection after a delay" {
  tab = open_board()
  tab.press_in("Move Orchard", "right")
  tab.click("By month")
  expect read_all(tab, "tbody tr:nth-child(10) > *") == ["Alder", "Dec 2027", "0", "2", "2", "4"]
  expect read_all(tab, "tbody tr:nth-child(11) > *") == ["Alder", "Jan 2028", "40", "40", "6", "0"]

  tab.click("Download CSV")
  text = tab.downloads()[0].text().replace(`"`, "")
  expect text.lines().size == 1 + 2 * 36
  expect text.contains("Alder,2027-12,0,2,2,4\r\nAlder,2028-01,40,40,6,0\r\n")
}

import clock as device_clock { FakeClock }
import test_tabs { css }
import ../rules/examples { phased_board }
import ../testing/figures { read_all }
import ../testing/steps { add_birch }
import ../testing/visits { open_board, open_on }

with Clock = FakeClock(), test_tabs

test "the table and its download give the projection after a delay" {
  tab = open_board()
  tab.press_in("Move Orchard", "right")
  tab.click("By month")
  expect read_all(tab, "tbody tr:nth-child(10) > *") == ["Alder", "Dec 2027", "0", "2", "2", "4"]
  expect read_all(tab, "tbody tr:nth-child(11) > *") == ["Alder", "Jan 2028", "40", "40", "6", "0"]

  tab.click("Download CSV")
  text = tab.downloads()[0].text().replace(`"`, "")
  expect text.lines().size == 1 + 2 * 36
  expect text.contains("Alder,2027-12,0,2,2,4\r\nAlder,2028-01,40,40,6,0\r\n")
}

test "the download has just the towns that the filter chooses" {
  tab = open_on("2027-01-22", phased_board())
  add_birch(tab)
  tab.click("By month")
  tab.click("Filter by Town")
  tab.click(css("label", showing: "Birch"))
  tab.press("escape")
  tab.click("Download CSV")
  text = tab.downloads()[0].text().replace(`"`, "")
  lines = text.lines()
  expect lines[0] == "Town,Month,New lots,Lots available,Homes sold,Sales missed"
  expect lines.size == 1 + 36 and lines[1..].all(line => line.starts_with("Birch,"))
  expect text.contains("Birch,2028-03,0,2,2,0\r\nBirch,2028-04,0,0,0,2\r\n")
}

import test_tabs { css }
import ../page_helpers { open_after }

test "the table lists either plan, and marks the terms after her stay" with test_tabs {
  tab = open_after(["Table"])
  cells = tab.texts(css("tbody td"))
  expect cells.size == 7 * 5
  expect cells[10..15]
    == ["Spring 2028", "CS 240 Algorithms, CS 330 Networks", "5", "12", "14 May 2028"]
  expect cells[30..]
    == ["Spring 2030", "CS 491 Capstone II", "9", "12", "14 May 2030, after your stay"]
  expect cells.count(cell => cell.ends_with("after your stay")) == 2
  expect tab.is_visible("Only 9 of this term's credits count toward full time.")

  tab.click("If you keep it")
  expect tab.texts(css("tbody tr:last-child td"))
    == ["Spring 2029", "CS 491 Capstone II", "11", "14", "14 May 2029"]
}

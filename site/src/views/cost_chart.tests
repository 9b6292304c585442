import test_tabs { css }
import ../helpers { open_after_trouble, open_at_start, step }

with test_tabs

fn corners(outline: Text?) -> List<Text> { (outline else "").words().list().map(it => "{it}") }

test "the chart is empty at the start" {
  tab = open_at_start()
  step(tab, 2)
  expect tab.attribute(css("polyline"), "points") == ""
  expect tab.texts(css(".dollars span")) == ["$60", "$30", "$0"]
  expect tab.texts(css(".times span")) == ["0:00", "1:00", "2:00", "3:00", "4:00", "5:00"]
}

test "the readout shares each expense among the finished cases" {
  tab = open_after_trouble()
  expect tab.texts(css(".caption")) == ["Per applicant, over the latest 20 cases at 0:20"]

  // These are $156, $25, $160, $180 and $762, each divided by 8.
  expect tab.texts(css(".readout b")) == ["$19.50", "$3.13", "$20.00", "$22.50", "$95.25"]
}

test "the layers are stacked in order, and the yardstick is drawn to the same scale" {
  tab = open_after_trouble()

  // The peak is at 0:12, when buying everything had cost $258 for three cases.
  expect tab.texts(css(".dollars span")) == ["$100", "$50", "$0"]

  // At 0:20, which is 6.7% across, the layers' tops are at $19.50, $22.63, $42.63 and $65.13.
  edges = ["6.7,100.0", "6.7,80.5", "6.7,77.4", "6.7,57.4", "6.7,34.9"]
  for i, expense in Expense.all {
    outline = corners(tab.attribute(css("polygon.expense-{expense.name}"), "points"))
    expect outline.filter(it => it.starts_with("6.7,")) == [edges[i + 1], edges[i]]
  }

  expect corners(tab.attribute(css("polyline"), "points")).last() == "6.7,4.8"
}

test "pointing at the chart reads an earlier moment, until the pointer leaves" {
  set_time_limit(120s)
  tab = open_after_trouble()
  width = tab.bounding_box(css(".plot")).width
  tab.point_at(css(".plot"), width * 12.0 / 300.0, 20.0)
  expect tab.texts(css(".caption")) == ["Per applicant, over the latest 20 cases at 0:12"]
  expect tab.texts(css(".readout b")) == ["$23.33", "$0.00", "$0.00", "$60.00", "$86.00"]
  tab.hover("Resume")
  expect tab.texts(css(".caption")) == ["Per applicant, over the latest 20 cases at 0:20"]
}

test "the arrow keys read an earlier moment too, until the focus leaves" {
  tab = open_after_trouble()
  tab.focus(css(".plot"))
  for _ in 0..4 { tab.press("left") }
  expect tab.texts(css(".caption")) == ["Per applicant, over the latest 20 cases at 0:12"]
  expect tab.texts(css(".readout b")) == ["$23.33", "$0.00", "$0.00", "$60.00", "$86.00"]
  tab.focus("Resume")
  expect tab.texts(css(".caption")) == ["Per applicant, over the latest 20 cases at 0:20"]
}

test "the keys reach every moment that the pointer does, and stop at each end" {
  set_time_limit(120s)
  tab = open_after_trouble()
  (width, reading) = (tab.bounding_box(css(".plot")).width, css(".caption, .readout b"))
  var pointed = List<List<Text>>()
  for second in 2..=20 by 2 {
    tab.point_at(css(".plot"), width * F64(second) / 300.0, 20.0)
    pointed.push(tab.texts(reading))
  }

  tab.hover("Resume")
  tab.focus(css(".plot"))
  for (key, moments) in [("left", pointed.reversed()), ("right", pointed)] {
    for moment in moments {
      expect tab.texts(reading) == moment
      tab.press(key)
    }
  }

  expect tab.texts(reading) == pointed.last()
}

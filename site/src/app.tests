import test_tabs { css, open_tab }
import ./map/shapes { encloses }

with test_tabs

test "the 2 m contour parts the heights above it from those below" {
  tab = open_tab("/")
  path = tab.attribute(css(`.contour[data-level="2000"]`), "d") else ""
  expect encloses(path, 1.0, 12.0) and encloses(path, 12.0, 12.0) and encloses(path, 25.0, 1.0)
  expect not encloses(path, 24.0, 12.0) and not encloses(path, 37.0, 12.0)
}

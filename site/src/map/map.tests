import random
import test_tabs { css, open_tab }
import ../grove/slopes { small_at }
import ../pages { drawn, open_slope }
import ./shapes { encloses, rings_of }

with test_tabs

test "the 2 m contour parts the heights above it from those below" {
  path = drawn(open_tab("/"), `.contour[data-level="2000"]`)
  expect encloses(path, 1.5, 13.0) and encloses(path, 42.5, 13.0) and encloses(path, 29.0, 1.5)
  expect not encloses(path, 28.0, 13.0) and not encloses(path, 13.0, 27.0)
}

test "a tree has its bank below it, its pond round it and its catchment above it" {
  // Tree 4 is at 30, 7.5 and faces south.
  tab = open_tab("/")
  bank = drawn(tab, `[data-tree="4"] .bank`)
  expect encloses(bank, 30.0, 8.75) and not encloses(bank, 30.0, 7.5)
  ponds = drawn(tab, ".pond")
  expect encloses(ponds, 30.0, 7.5)
    and not encloses(ponds, 30.0, 5.5)
    and not encloses(ponds, 30.0, 9.5)
  catchment = drawn(tab, `.catchment[data-tree="4"]`)
  expect encloses(catchment, 30.0, 1.0) and not encloses(catchment, 30.0, 10.0)
}

test "the example's mistakes are marked" {
  tab = open_tab("/")
  expect tab.texts(css(`.tree[data-verdict="starved"]`)) == ["6", "9"]
  expect tab.texts(css(`.tree[data-verdict="shallow"]`)) == ["11"]
}

test "overflow is drawn from a tip to the next tree's pond, and from there off the plot" {
  tab = open_tab("/")
  course = rings_of(drawn(tab, `.stream[data-from="11"]`))[0]
  (start, end) = (course[0], course[course.size - 1])
  expect start.x.is_near(14.2, 0.5) and start.y.is_near(19.4, 0.6)
  expect end.x.is_near(18.8, 0.6) and end.y.is_near(24.4, 0.3)
  expect (rings_of(drawn(tab, `.stream[data-from="12"]`))[0].last()?.y else 0.0) > 28.0
}

test "pointing at the ground gives its height, and follows its rain" {
  tab = open_slope([small_at(10, 11)])
  tab.point_at(css("#map"), 9.0, 4.0)
  expect tab.is_visible("9.0 m east, 4.0 m south, 1.60 m high. Rain here runs to tree 1.")
  end = rings_of(drawn(tab, ".drop-path"))[0].last() else panic("a path has an end")

  // It stops where the bank's side meets the ground, which is 1.66 m from the centre peg.
  expect end.x.is_near(10.0, 0.7) and end.y > 11.0
  expect (end.x - 10.0).hypot(end.y - 10.0).is_near(1.66, 0.2)
  tab.point_at(css("#map"), 3.0, 15.0)
  expect tab.is_visible("3.0 m east, 15.0 m south, 0.50 m high. Rain here runs off the plot.")
  tab.click("Ground")
  expect tab.is_visible("Contours are 20 cm apart, and paler ground is higher.")
  expect tab.count(css(".contour")) == 11
}

test "a raindrop can be followed with no mouse" {
  tab = open_slope([small_at(10, 11)])
  tab.click("Storm")
  tab.type("Raindrop east (m)", "9")
  tab.type("Raindrop south (m)", "4")
  expect tab.texts(css(".raindrop"))
    == ["9.0 m east, 4.0 m south, 1.60 m high. Rain here runs to tree 1."]
  expect tab.count(css(".drop-path")) == 1
  tab.type("Raindrop south (m)", "25")
  expect tab.texts(css(".raindrop")) == ["That's off the plot."]
    and tab.count(css(".drop-path")) == 0
  tab.type("Raindrop south (m)", "4")
  tab.click("Trees")
  expect tab.count(css(".drop-path")) == 0
}

test "typing a spot tells all that resting the mouse on it does" {
  set_time_limit(120s)
  tab = open_slope([small_at(10, 11), small_at(12, 16).turned(30)])
  tab.click("Storm")
  var rng = random.new(1)
  for _ in 0..8 {
    // These are well inside a patch, so that a pixel either way makes no difference.
    (east, south) = (F64(rng.below(20)) + 0.6, F64(rng.below(20)) + 0.6)
    tab.point_at(css("#map"), east, south)
    (said, path) = (tab.texts(css(".caption .reading")), drawn(tab, ".drop-path"))
    tab.hover("How it works")
    tab.type("Raindrop east (m)", "{east}")
    tab.type("Raindrop south (m)", "{south}")
    expect tab.texts(css(".raindrop")) == said and drawn(tab, ".drop-path") == path
  }
}

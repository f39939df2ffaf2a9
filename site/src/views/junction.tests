import test_tabs { css, open_tab, wait }

with test_tabs

test "the lever moves the cart's path from one load to the other, and back" {
  tab = open_tab("/")
  expect tab.texts(css(".doomed h2")) == ["Six borrowed accordions"]
  expect tab.attribute(css(".route"), "data-track") == "lower"

  tab.click("Throw the lever")
  expect tab.texts(css(".doomed h2")) == ["The foreman's lunch"]
  expect tab.attribute(css(".route"), "data-track") == "upper"
  expect tab.count(css(".lever.thrown")) == 1 and tab.count(css(".arrow.upper")) == 1

  tab.click("Put the lever back")
  expect tab.is_visible("Flatten six borrowed accordions") and tab.count(css(".lever.thrown")) == 0
}

test "the lever in the picture, the loads and their cards set the points too" {
  tab = open_tab("/")
  tab.click(css(".switchman"))
  expect tab.is_visible("Flatten the foreman's lunch")
  tab.click(css(".cargo-lower"))
  expect tab.is_visible("Flatten six borrowed accordions")
  tab.click(css(".load-upper"))
  expect tab.is_visible("Flatten the foreman's lunch")
}

test "the cart flattens the chosen load when it gets there, and can't be turned on the way" {
  tab = open_tab("/")
  tab.click("Throw the lever")
  tab.click("Flatten the foreman's lunch")
  wait(300ms)
  expect tab.count(css(".flattened")) == 0 and tab.is_disabled("Put the lever back")

  tab.click(css(".cargo-lower"))
  wait(2s)
  expect tab.count(css(".flattened .thing")) == 1 and tab.count(css(".cargo-upper .flattened")) == 1
  expect tab.texts(css(".crash")) == ["SPLUT!"]
  expect tab.attribute(css(".cart"), "transform") == "translate(1090.0 178.0) rotate(0.0)"
}

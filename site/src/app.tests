import test_tabs { css, open_tab }

with test_tabs

test "the first picture has one lunch on the upper track and six accordions on the lower" {
  tab = open_tab("/")
  expect tab.count(css(".cargo-upper [data-thing=lunch]")) == 1
  expect tab.count(css(".cargo-lower [data-thing=accordion]")) == 6
  expect tab.texts(css(".owner")) == ["FOREMAN'S", "BORROWED"]
}

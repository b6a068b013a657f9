import test_tabs { css, open_tab }

with test_tabs

test "the first visit shows the example's groups and sleeves" {
  tab = open_tab("/")
  expect tab.texts(css(".tag")) == ["G1", "G1 cont.", "G2", "G3", "G4"]
  expect tab.texts(css(".sleeve")) == ["S1 · 450", "S2 · 600", "S3 · 450"]
}

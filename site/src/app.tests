import test_tabs { css, open_tab }

with test_tabs

test "the figure sits on a cushion that's drawn at its compressed height" {
  tab = open_tab("/")
  expect tab.attribute(css("[data-side=side] [data-prop=firm_cushion] rect"), "height") == "135"
  expect tab.attribute(css("[data-side=side] .hip circle"), "cy") == "-221"
}

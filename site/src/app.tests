import test_tabs { css, open_tab }

with test_tabs

test "the address names the lesson" {
  expect open_tab("/").texts(css("h1")) == ["First signal"]
  expect open_tab("/?lesson=ridge&job=7").texts(css("h1")) == ["The ridge"]
}

test "each problem's message names the controls at fault" {
  expect "{Problem.duplicate_id("a")}" == `two controls have the id "a"`
  expect "{Problem.empty_label("a")}" == `the label that's reserved for "a" is empty`
  expect "{Problem.label_has_reserved_key("a")}"
    == `the label that's reserved for "a" has a reserved key`
  expect "{Problem.labels_clash("a", "b")}"
    == `of the labels reserved for "a" and "b", one begins the other`
  expect "{Problem.too_few_keys}" == "too few keys are free to give every control a label"
}

test "each problem about panes names the pane at fault" {
  expect "{Problem.duplicate_pane("a")}" == `two panes have the id "a"`
  expect "{Problem.unlisted_pane("a")}" == `a control is in the pane "a", which isn't listed`
  expect "{Problem.unlisted_parent("a")}"
    == `a pane has the parent "a", which isn't listed before it`
}

import system { FakeStdout }

fn printed(keys: Str) -> Text {
  var stdout = FakeStdout.new()
  with Console = edit stdout { run(keys) }
  stdout.out.utf8_lossy()
}

test "the demo draws its badges, narrows them and chooses a control" {
  (before, after) = printed("ai").cut_text("> a\n")
  expect before.starts_with("[c] Compose [r] Reply [l] Reply All [f] Forward [d] Delete [?] Help\n")
  narrowed = after else ""
  expect narrowed.contains("[ai]Invoice 1042") and not narrowed.contains("[c]")
  expect narrowed.ends_with("> i\nYou chose Invoice 1042\n")
}

fn spelled(text: Str) -> Text? { Name.read(text)?.spelling }

test "a name has one spelling" {
  expect spelled(each("db.corp", "DB.Corp", "db.corp.")) == "db.corp"
  expect spelled("x".repeat(253) + ".") == "x".repeat(253)
}

test "what isn't a name is refused" {
  expect spelled(each("", ".", "db..", ".db", "a..b", "a b", "a/b", "dé")) is none
  expect spelled("x".repeat(254)) is none
}

test "a name reads back as itself" (text: Text) {
  if Name.read(text) is some(name) { expect Name.read("{name}") == name }
}

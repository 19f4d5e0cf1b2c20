fn Service.ask(edit self, line: Str) -> Text { @answer(line).encode() }

test "a report shows in the status" {
  var service = Service.new()
  expect service.ask(`{"type":"report","task":"b","parent":"a","weight":2,"total":8,"done":2}`)
    == `{"type":"ok"}`
  :status(status) = service.answer(`{"type":"status","task":"a/b"}`) else panic("no status")
  expect status.tree.name == "a/b" and status.tree.weight == 2 and status.tree.millionths == 250_000
}

table BadRequest | line: Str                                | reason: Str {
  not_json       | "50%"                                    | "bad request"
  unknown_type   | `{"type":"boast","task":"a"}`            | "bad request"
  misspelled     | `{"type":"report","task":"a","totl":5}`  | "totl"
  negative       | `{"type":"report","task":"a","done":-1}` | "can't be negative"
  weightless     | `{"type":"plan","task":"a","weight":0}`  | "at least 1"
  too_large      | `{"type":"report","task":"a","done":99999999999999999999}` | "done"
  no_name        | `{"type":"finish","task":""}`            | "can't be empty"
  missing        | `{"type":"status","task":"a"}`           | "there's no task a"
}

test "a bad request is refused with its reason, and changes nothing" {
  var service = Service.new()
  bad = each(BadRequest.all)
  expect service.answer(bad.line) is :refused(refusal) and refusal.reason.contains(bad.reason)
  expect service.board.root.children.is_empty()
}

test "the deepest tree can be sent and read back" {
  var service = Service.new()
  expect service.ask(`{"type":"finish","task":"` + "a/".repeat(31) + `a"}`) == `{"type":"ok"}`
  expect json.decode<Reply>(service.ask(`{"type":"status"}`)) is :status(_)
}

test "a damaged request is answered" (position: u8, byte: u8) {
  var service = Service.new()
  var line = copy `{"type":"report","task":"b","parent":"a","weight":2,"total":8,"done":2}`.bytes
  line[Int(position) % line.size] = byte
  expect (service.answer(line) is :ok) == (service.board.root.children.size == 1)
}

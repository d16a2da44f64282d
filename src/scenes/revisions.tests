// Saving and comparing parts lists.
import json
import keys
import server/scenarios
import ../clients { cylinder_cell, new_cell, test_keys }
import ../main { with_server }

with scenarios
with Keys, keys.KeyChecks = test_keys()

test "a revision is kept, and compared with the one before" {
  with_server(() => {
    cell = new_cell()
    _ = cell.revise([("A", "cam", 2), ("A", "arm", 1)])
    reply = cell.revise([("B", "cam", 3), ("A", "arm", 1)])
    moves = `"moves":[{"from":"A","to":"B","quantity":2}]`
    expected = `[{"part":"cam","required_before":2,"required_after":3,` + moves + "}]"
    expect reply.int_at("number") == 2 and reply.json_at("differences") == expected
    expect cell.get("/revisions/2").json_at("differences") == expected
    expect cell.get("/revisions/1").json_at("items.1")
      == `{"station":"A","part":"cam","quantity":2}`
    expect cell.get("/revisions/3").status() == 404
    expect cell.lead.get("/projects/9/revisions").status() == 404
  })
}

test "a parts list that's unclear is refused" {
  with_server(() => {
    cell = new_cell()
    expect cell.revise_from(0, [("A", "cam", 1), ("A", "cam", 2)]).text_at("field") == "items[1]"
    expect cell.revise_from(0, [("A", "cam", 0)]).status() == 400
    expect cell.revise_from(0, [("A", "cam ", 1)]).status() == 400

    // Leaving the list out mustn't be taken to mean that nothing is needed.
    for body in [`{"based_on":0}`, `{"based_on":0,"items":null}`] {
      expect cell.engineer.post("{cell.path}/revisions", body).status() == 400
    }

    expect cell.get("/revisions").int_at("items.size") == 0
  })
}

test "a note of up to 2,000 characters is shown whole, and one that's left out is empty" {
  with_server(() => {
    cell = cylinder_cell()
    (path, note) = ("{cell.path}/revisions", "é".repeat(2_000))
    too_long = cell.engineer.post(path, same_list_with("x".repeat(2_001)))
    expect too_long.status() == 400 and too_long.text_at("field") == "note"

    reply = cell.engineer.post(path, same_list_with(note))
    expect reply.status() == 201
    expect reply.body == `{"number":2,"differences":[],"coverage":[],"changes":[]}`
    for at, shown in ["", note] {
      expect cell.get("/revisions").text_at("items.{at}.note") == shown
      expect cell.get("/revisions/{at + 1}").text_at("note") == shown
    }
  })
}

fn same_list_with(note: Str) -> Text {
  items = `[{"station":"A","part":"CYL-40","quantity":10}]`
  `{"based_on":1,"items":` + items + `,"note":` + json.quote(note) + "}"
}

// Saving and comparing parts lists.
import keys
import server/scenarios
import ../clients { new_cell, test_keys }
import ../main { with_server }

with scenarios
with Keys, keys.KeyChecks = test_keys()

test "a revision is kept, and compared with the one before" {
  with_server(() => {
    cell = new_cell()
    _ = cell.revise([("A", "cam", 2), ("A", "arm", 1)])
    reply = cell.revise([("B", "cam", 3), ("A", "arm", 1)])
    moves = `"moves":[{"from":"A","to":"B","quantity":2}]`
    expected = `[{"part":"cam","required_before":2,"required_after":3,` + moves + "}]"
    expect reply.int_at("number") == 2 and reply.json_at("differences") == expected
    expect cell.get("/revisions/2").json_at("differences") == expected
    expect cell.get("/revisions/1").json_at("items.1")
      == `{"station":"A","part":"cam","quantity":2}`
    expect cell.get("/revisions/3").status() == 404
    expect cell.lead.get("/projects/9/revisions").status() == 404
  })
}

test "a parts list that's unclear is refused" {
  with_server(() => {
    cell = new_cell()
    expect cell.revise_from(0, [("A", "cam", 1), ("A", "cam", 2)]).text_at("field") == "items[1]"
    expect cell.revise_from(0, [("A", "cam", 0)]).status() == 400
    expect cell.revise_from(0, [("A", "cam ", 1)]).status() == 400

    // Leaving the list out mustn't be taken to mean that nothing is needed.
    for body in [`{"based_on":0}`, `{"based_on":0,"items":null}`] {
      expect cell.engineer.post("{cell.path}/revisions", body).status() == 400
    }

    expect cell.get("/revisions").int_at("items.size") == 0
  })
}

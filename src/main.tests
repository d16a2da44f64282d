// Runs the real server beside an empty database, on a simulated network and clock. The tests here
// compare it with the plain model, and those in scenes/ each try one thing.
import sql
import server/db { Schema }
import server/scenarios
import server/test_db
import ./clients { Cell, new_cell, test_keys }
import ./model

with scenarios
with Keys, KeyChecks = test_keys()

pub fn with_server(scene: fn()) { test_db.run(main, database.Migrations.steps, scene) }

// Runs the server on a database that has only had these steps. It has project 1, supplier 2 and
// whatever `rows` adds, and the scene is given new people for that project.
pub fn with_old_database(steps: [db.Step], rows: [Sql], scene: fn(Cell)) {
  owners: List<Sql> = [
    "insert into account (name, role) values ('Acme', 'supplier')",
    "insert into project (name) values ('Old cell')",
  ]
  test_db.run(main, steps, inserts: owners + rows, () => {
    scene(Cell { ..new_cell(), id: 1, path: "/projects/1" })
  })
}

// ## Random runs

test "a long run of revisions, orders and answers agrees with a plain model" {
  set_time_limit(5m)
  seed: u64 = each(1, 2, 3)
  with_server(() => {
    walked = model.walk(seed, steps: 400)
    expect model.kinds_of_step.filter(kind => not walked.kinds.has(kind)) == [] and walked.fees > 0
  })
}

test "a run that's mostly deliveries and undos agrees with the plain model" {
  set_time_limit(5m)
  seed: u64 = each(1, 2)
  with_server(() => {
    walked = model.walk(seed, steps: 300, is_mostly_deliveries: true)
    expect model.rare_kinds_of_step.filter(kind => not walked.kinds.has(kind)) == []
  })
}

// `stet test --for 5m` gives this one new seeds.
test "a short run from any seed agrees with the plain model" (seed: u64) {
  set_time_limit(5m)
  with_server(() => _ = model.walk(seed, steps: 50))
}

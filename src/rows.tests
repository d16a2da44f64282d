// Writes rows without the server, to try the database's own rules or to stand for an older build.
import sql
import server/db { Db }
import server/test_db
import ./planning { Status }

// Runs the statements as one transaction, and returns false if the database refuses it.
pub fn is_saved(statements: [Sql], reason: Str = "it broke the rule") -> Bool {
  with db.Pool = db.new_pool(), Db = test_db.of_scene() {
    db.transaction(
      tx => for statement in statements { tx.execute(db.unchecked(statement)) }
    ) catch e {
      // Any other failure would be a mistake in the test's own statement.
      expect "{e}".starts_with(reason)
      return false
    }
  }

  true
}

// A line that still has all of its first units.
pub data LineRow {
  id: Int? = none,  // None takes the next one.
  project: Int = 1,
  part: Text = "cam",
  supplier: Int,
  first_line: Int? = none,
  status: Status = :confirmed,
  units: Int,
  amounts: [Int; 4] = [400, 20, 60, 100],  // The price, and then the fee at each status.
}

// It names no column that it has no value for, so it suits a database from before there were
// orders.
pub fn LineRow.insert(self) -> Sql {
  var columns: Sql = """
    project_id, part, supplier_id, status, first_quantity, quantity,
    unit_price, confirmed_fee, shipped_fee, received_fee
    """
  var values: Sql = """
    {@project}, {@part}, {@supplier}, {@status}, {@units}, {@units},
    {@amounts[0]}, {@amounts[1]}, {@amounts[2]}, {@amounts[3]}
    """
  if @id is some(id) { (columns, values) = ("{columns}, id", "{values}, {id}") }
  if @first_line is some(line) {
    (columns, values) = ("{columns}, first_line_id", "{values}, {line}")
  }

  "insert into line ({columns}) select {values}"
}

// The changes that have been drafted for a project's purchase lines.
import format
import json { Json }
import sql { Row }
import server/db { Page, Tx }
import server/http
import server/verbs { Verbs }
import ./access { Employee, Project }
import ./drafting { Proposal }
import ./values { Paging }

pub fn add_routes(edit router: http.Router<Text>) {
  router.query("GET /projects/:project/changes", list_changes)
}

// The first two are open. A change to an unsent line is applied, with no supplier to accept it.
pub type ChangeStatus = draft | sent | accepted | refused | applied | withdrawn
pub ChangeStatus is Json
pub ChangeStatus is Row

pub data ChangeView {
  id: Int,
  line_id: Int,
  part: Text,
  supplier_id: Int,
  proposal: format.Flat<Proposal>,
  status: ChangeStatus,
}

pub ChangeView is Json
pub ChangeView is Row

fn views(project: Project) -> sql.Rows<ChangeView> {
  """
    select line_change.id, line_id, part, supplier_id, kind, line_change.quantity, fee_per_unit,
      line_change.status
    from {project.changes()} join {project.lines()} on line.id = line_id
    """
}

pub fn open_for(edit tx: Tx, project: Project, parts: [Text]) -> List<ChangeView> {
  tx.all<ChangeView>("""
    select * from {views(project).where("part = any({parts}) and status in ('draft', 'sent')")}
    order by id
    """)
}

data Filter is http.Query { status: List<ChangeStatus> = [] }

fn list_changes(
  employee: Employee,
  edit tx: Tx,
  project: Int,
  filter: Filter,
  paging: Paging,
) -> Page<ChangeView> {
  var rows = views(employee.open(edit tx, project))
  if not filter.status.is_empty() { rows = rows.where("status = any({filter.status})") }
  tx.page<ChangeView>(rows, "id", paging.page())
}

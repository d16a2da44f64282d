// A project is one robot cell. Parts are shared between its stations, but not with other projects.
import error
import json { Json }
import sql { Row }
import server/db { Page, Tx }
import server/http { Created }
import server/row_ids { Id }
import server/verbs { Verbs }
import ./access { Employee, Lead, Projects }
import ./values { Name, Paging }

pub fn add_routes(edit router: http.Router<Text>) {
  router.change("POST /projects", add_project)
  router.read("GET /projects", list_projects)
}

data NewProject is Json { name: Name }
data ProjectView is Json, Row { id: Id<Projects>, name: Text }

fn add_project(lead: Lead, edit tx: Tx, new: NewProject) -> Created<ProjectView> {
  added = tx.execute_one<ProjectView>("""
    insert into {access.projects_for_lead(lead)} (name) values ({new.name})
    on conflict (name) do nothing returning *
    """)
  Created(added else fail error.conflict("another project has that name", code: "name_taken"))
}

fn list_projects(employee: Employee, paging: Paging) -> Page<ProjectView> {
  db.page<ProjectView>(access.projects(employee), "id", paging.page())
}

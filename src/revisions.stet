// An engineer sends a project's whole parts list, and it becomes the next revision.
import error
import format
import json { Json }
import sql { Row }
import server/db { Page, Tx }
import server/http { Created }
import server/row
import server/row_ids
import server/verbs { Verbs }
import ./access { Employee, Engineer, Project }
import ./changes { ChangeView }
import ./coverage { Coverage }
import ./part_names
import ./parts_list { Difference, Item, SentItem }
import ./replanning
import ./values { Paging }

pub fn add_routes(edit router: http.Router<Text>) {
  router.with(http.Options { max_body: 4 << 20, cpu: 2s }, group => {
    group.change("POST /projects/:project/revisions", revise)
  })

  router.query("GET /projects/:project/revisions", list_revisions)
  router.query("GET /projects/:project/revisions/:number", show_revision)
}

type Note = Text where it.char_count() <= 2_000
type Items = List<SentItem> where it.size <= 10_000, "can have at most 10,000 items"

// `based_on` is the revision that the engineer started from, or 0 for the first.
data NewRevision is Json { based_on: Int, note: Note = "", items: Items }

// `coverage` and `changes` are for the parts that differ.
data Revised is Json {
  number: Int,
  differences: List<Difference>,
  coverage: List<Coverage>,
  changes: List<ChangeView>,
}

// A revision is never deleted, so a repeated request may always be shown this again.
Revised is row_ids.Searchable {
  skip differences
  skip coverage
  skip changes
}

data ItemRow is Row { project_id: Int, revision: Int, item: Item }

fn revise(engineer: Engineer, edit tx: Tx, project: Int, new: NewRevision) -> Created<Revised> {
  // Each part that differs from the last list is redrafted, with this revision as the cause.
  claim if succeeds {
    any parts_list.compare(_, listed) returned differences {
      listed == new.items.map(sent => sent.to_item())
        and any replanning.replan(_, _, parts, cause) returned _ {
          parts == differences.map(difference => difference.part)
            and cause == some(new.based_on + 1)
        }
    }
  }

  // It's compared with the list that it replaces, and saved before anything is redrafted by it.
  claim before parts_list.compare(previous, _) {
    any items_of(_, _, read_number) returned items {
      read_number == new.based_on and items == previous
    }
  }

  claim before access.Locked.items(_) { replanning.replan never called }

  // Nothing is listed until all of the part names have been checked.
  claim before access.Locked.items(_) {
    any part_names.check(_, _, names, _) returned _ { names == new.items.map(item => item.part) }
  }

  if parts_list.find_repeat(new.items) is some(at) {
    fail error.with_field(error.bad_request("its station already lists that part"), "items[{at}]")
  }

  locked = engineer.lock(edit tx, project)
  part_names.check(edit tx, locked, new.items.map(item => item.part), at => "items[{at}].part")
  latest = latest_number(edit tx, locked.project)
  if new.based_on != latest {
    fail error.conflict("the latest revision is {latest}", code: "stale_revision")
  }

  number = latest + 1
  tx.execute("""
    insert into {locked.revisions()} (project_id, number, note, author_id)
    values ({project}, {number}, {new.note}, {engineer.id})
    """)
  listed_items = new.items.map(sent => sent.to_item())
  rows = listed_items.map(item => ItemRow { project_id: project, revision: number, item })
  _ = tx.insert_all(locked.items(), rows)

  differences = parts_list.compare(items_of(edit tx, locked.project, latest), listed_items)
  parts = differences.map(difference => difference.part)
  positions = replanning.replan(edit tx, locked, parts, cause: number)
  line_ids = positions.flat_map(position => position.lines.map(line => line.id))
  Created(Revised {
    number,
    differences,
    coverage: positions.map(coverage.of),
    changes: changes.open_for(edit tx, locked.project, line_ids),
  })
}

fn latest_number(edit tx: Tx, project: Project) -> Int {
  row.required(tx.one<Int>("select coalesce(max(number), 0) from {project.revisions()}"))
}

fn items_of(edit tx: Tx, project: Project, number: Int) -> List<Item> {
  tx.all<Item>("select * from {project.items()} where revision = {number} order by station, part")
}

data Heading is Json, Row { number: Int, note: Text, author_id: Int, created_at: Moment }

fn list_revisions(employee: Employee, edit tx: Tx, project: Int, paging: Paging) -> Page<Heading> {
  opened = employee.open(edit tx, project)
  tx.page<Heading>(opened.revisions(), "number", paging.page())
}

data RevisionView is Json {
  heading: format.Flat<Heading>,
  items: List<Item>,
  differences: List<Difference>,
}

fn show_revision(employee: Employee, edit tx: Tx, project: Int, number: Int) -> RevisionView {
  opened = employee.open(edit tx, project)
  heading =
    error.found(tx.one<Heading>("select * from {opened.revisions()} where number = {number}"))
  items = items_of(edit tx, opened, number)
  differences = parts_list.compare(items_of(edit tx, opened, number - 1), items)
  RevisionView { heading: format.Flat(heading), items, differences }
}

// Reads where each of a project's parts stands: what the latest list needs, and what's been bought.
import sql { Row }
import server/db { Tx }
import ./access { Project }
import ./planning { Line }
import ./steering { once_per_row }

pub data Position { part: Text, required: Size = 0, lines: List<Line> = [] }

data Need is Row { part: Text, required: Size }
data PartLine is Row { part: Text, line: Line }

// Returns all of the parts that are listed or have a line, in order.
pub fn load_all(edit tx: Tx, project: Project) -> List<Position> {
  gather(edit tx, latest_needs(project), "select * from {project.lines()}")
}

// Returns just these of them. Each name is looked up by itself, since given `part = any(…)`,
// Postgres may compare each of the project's rows with every name.
pub fn load(edit tx: Tx, project: Project, parts: [Text]) -> List<Position> {
  names = Set.of(parts).keys()
  needs: sql.Rows<Need> = """
    select found.* from unnest({names}::text[]) as wanted (part),
      lateral (select * from {latest_needs(project)} where part = wanted.part {once_per_row}) found
    """
  lines: sql.Rows<PartLine> = """
    select found.* from unnest({names}::text[]) as wanted (part),
      lateral (select * from {project.lines()} where part = wanted.part {once_per_row}) found
    """
  gather(edit tx, needs, lines)
}

fn latest_needs(project: Project) -> sql.Rows<Need> {
  items = project.items().where("revision = (select max(number) from {project.revisions()})")
  "select part, sum(quantity)::bigint as required from {items} group by part"
}

fn gather(edit tx: Tx, needs: sql.Rows<Need>, lines: sql.Rows<PartLine>) -> List<Position> {
  var by_part = Map<Text, Position>()
  for need in tx.all<Need>("select * from {needs}") {
    by_part[need.part] = Position { part: need.part, required: need.required }
  }

  for found in tx.all<PartLine>("select * from {lines} order by id") {
    by_part.get_or_insert(found.part, Position { part: found.part }).lines.push(found.line)
  }

  by_part.values().sorted_by(position => position.part[..])
}

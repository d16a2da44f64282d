// Reads where each of a project's parts stands: what the latest list needs, and what's been bought.
import sql { Row }
import server/db { Tx }
import ./access { Project }
import ./planning { Line }

pub data Position { part: Text, required: Size = 0, lines: List<Line> = [] }

data Need is Row { part: Text, required: Size }
data PartLine is Row { part: Text, line: Line }

// Returns the parts that are listed or have a line, in order. If `parts` is none, that's all of
// them.
pub fn load(edit tx: Tx, project: Project, parts: [Text]? = none) -> List<Position> {
  items = project.items().where("revision = (select max(number) from {project.revisions()})")
  all_needs: sql.Rows<Need> =
    "select part, sum(quantity)::bigint as required from {items} group by part"
  var needs = all_needs
  var lines: sql.Rows<PartLine> = "select * from {project.lines()}"
  if parts is some(listed) {
    // Given `part = any(…)`, Postgres may compare each of the project's rows with every name.
    names = Set.of(listed).keys()
    needs = """
      select found.* from unnest({names}::text[]) as wanted (part),
        lateral (select * from {all_needs} where part = wanted.part offset 0) found
      """
    lines = """
      select found.* from unnest({names}::text[]) as wanted (part),
        lateral (select * from {project.lines()} where part = wanted.part offset 0) found
      """
  }

  var by_part = Map<Text, Position>()
  for need in tx.all<Need>("select * from {needs}") {
    by_part[need.part] = Position { part: need.part, required: need.required }
  }

  for found in tx.all<PartLine>("select * from {lines} order by id") {
    by_part.get_or_insert(found.part, Position { part: found.part }).lines.push(found.line)
  }

  by_part.values().sorted_by(position => position.part[..])
}

// The match record: what every device has released, as corrected, in order of match time.
import unicode
import ./cluster { Cluster }
import ./match_time
import ./report { NodeId, Reference, Report }

pub data Row { made_at: Duration, author: NodeId, amended_by: NodeId? = none, text: Text }
pub data Record { rows: List<Row>, withdrawn_count: Int }

// Every device has released the shortest log, since it's proved to be the start of the others.
pub fn Record.new(cluster: Cluster) -> Record {
  slowest = cluster.nodes.min_by(node => node.journal.log.size) else panic("a script has a device")
  compile(slowest.journal.log)
}

fn compile(log: [Report]) -> Record {
  var last_amendments = Map<Reference, (NodeId, Text)>(), withdrawn = Set<Reference>()
  for report in log {
    match report.content {
      :original(_, _) => {}
      :amendment(target, text) => last_amendments[target] = (report.author, text)
      :withdrawal(target) => withdrawn.add(target)
    }
  }

  var rows = List<Row>(), withdrawn_count = 0
  for report in log {
    :original(made_at, text) = report.content else continue
    author = report.author
    reference = Reference { author, made_at }
    if withdrawn.has(reference) {
      withdrawn_count += 1
    } else if last_amendments.get(reference) is some((amended_by, new_text)) {
      rows.push(Row { made_at, author, amended_by, text: new_text })
    } else {
      rows.push(Row { made_at, author, text })
    }
  }

  rows.sort_by(row => row.made_at)
  Record { rows, withdrawn_count }
}

pub fn Record.describe(self, is_final: Bool, names: [Text]) -> Text {
  counts = "{@rows.size.with_commas()} standing, {@withdrawn_count.with_commas()} withdrawn"
  title = "{if is_final { "Final" } else { "Provisional" }} record: {counts}."
  if @rows.is_empty() { return title }

  var cells: List<List<Text>> = [["time", "author", "amended by", "report"]]
  for row in @rows {
    amended_by: Str = if row.amended_by is some(id) { names[id] } else { "-" }
    cells.push([match_time.format(row.made_at), names[row.author], amended_by, row.text])
  }

  "{title}\n{unicode.format_table(cells, []).trim_suffix("\n")}"
}

// The match record: what every device has released, in order of match time.
import unicode
import ./cluster { Cluster }
import ./match_time
import ./report { NodeId, Report }

pub data Row { made_at: Duration, author: NodeId, amended_by: NodeId? = none, text: Text }
pub data Record { rows: List<Row>, withdrawn_count: Int }

// Every device has released the shortest log, since it's proved to be the start of the others.
pub fn Record.new(cluster: Cluster) -> Record {
  slowest = cluster.nodes.min_by(node => node.journal.log.size) else panic("a script has a device")
  compile(slowest.journal.log)
}

fn compile(log: [Report]) -> Record {
  var rows = log.map(report => match report.content {
    :original(made_at, text) => Row { made_at, author: report.author, text }
  })

  rows.sort_by(row => row.made_at)
  Record { rows, withdrawn_count: 0 }
}

pub fn Record.describe(self, is_final: Bool, names: [Text]) -> Text {
  counts = "{@rows.size.with_commas()} standing, {@withdrawn_count.with_commas()} withdrawn"
  title = "{if is_final { "Final" } else { "Provisional" }} record: {counts}."
  if @rows.is_empty() { return title }

  var cells: List<List<Text>> = [["time", "author", "amended by", "report"]]
  for row in @rows {
    amended_by: Str = if row.amended_by is some(id) { names[id] } else { "-" }
    cells.push([match_time.format(row.made_at), names[row.author], amended_by, row.text])
  }

  "{title}\n{unicode.format_table(cells, []).trim_suffix("\n")}"
}

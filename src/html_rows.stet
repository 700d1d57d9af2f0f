// Finds the <p> and <div> tags that only wrap a table cell's text, as Word puts in every cell.
import html

// `blocks_in_cell` is none between cells. A row is simple if no cell has two blocks or a table.
type Row { is_simple: Bool = true, blocks_in_cell: Int? = none, wrappers: List<Int> = [] }

// Returns the places among the page's tokens of those tags, in the rows that are simple.
pub fn wrappers(source: Str) -> Set<Int> {
  var found = Set<Int>(), row = Row { is_simple: false }, at = -1
  for token in html.tokenizer(source) {
    at += 1
    match token {
      :start(tag) if tag.name == "table" => row = Row {}  // Any row around it isn't simple.
      :start(tag) if tag.name == "tr" => row.end(edit found, Row {})
      :end("tr") => row.end(edit found, Row {})
      :end("table") => row.end(edit found, Row { is_simple: false })
      :start(tag) if tag.name is "td" | "th" => row.blocks_in_cell = 0
      :end("td" | "th") => row.blocks_in_cell = none
      :start(tag) if tag.name is "p" | "div" => row.add_tag(at, opens: true)
      :end("p" | "div") => row.add_tag(at, opens: false)
      else => {}
    }
  }

  row.end(edit found, Row {})
  found
}

fn Row.add_tag(edit self, at: Int, opens: Bool) {
  blocks = @blocks_in_cell else return
  @wrappers.push(at)
  if not opens { return }

  @blocks_in_cell = blocks + 1
  if blocks > 0 { @is_simple = false }
}

fn Row.end(edit self, edit found: Set<Int>, take next: Row) {
  if @is_simple { found.extend(@wrappers) }
  self = next
}

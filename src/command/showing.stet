// Describes a packed log, while holding one block at a time.
part of main

fn show_packed(input: FileOrDash, showing: Showing) {
  claim never panics except [held_bytes, counting.plus]

  // Nothing is printed until the whole file has been accepted.
  claim before io.with_stdout(_) { Unpacker.open returned _ }

  check_apart(input.path(), none)
  source = open_source(input)
  unpacker = Unpacker.open(source.size(), span => source.read_unchanged(span))
  head = unpacker.reader.head
  io.with_stdout(add => {
    if showing.switches {
      add(report.switches_header)
      var lines = 0
      for span in unpacker.spans {
        add(report.switches(unpacker.block_of(source.read_unchanged(span)), edit lines))
      }
    } else if showing.columns {
      var census = Census.new(head.layout.notations.size)
      names = visit_blocks(unpacker, source, block => census.add(block))
      add(census.finish(head.layout.notations, names))
    } else {
      var summary = Summary.new()
      names = visit_blocks(unpacker, source, block => summary.add(block))
      add(summary.predictors(head, names))
    }
  })
}

// Passes the blocks to `visit` in order, and returns the columns' names, which are in the first.
inline fn visit_blocks<E>(
  unpacker: Unpacker,
  source: Source,
  visit: fn(Block) fails E,
) -> List<Text> {
  layout = unpacker.reader.head.layout
  var names = headings.names_in(layout.empty_sheet(), layout.notations)
  for number, span in unpacker.spans {
    block = unpacker.block_of(source.read_unchanged(span))
    if number == 0 { names = headings.names_in(block.outline, layout.notations) }
    visit(block)
  }

  names
}

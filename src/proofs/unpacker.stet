// Why a file's blocks, in order, make the log that it stands for.
part of unpacker

spec fn are_blocks(spans: [Span], file: [u8], head: Head) -> Bool {
  every number, span in spans {
    block_start(file, head, number) == Int(span.start)
      and block_start(file, head, number + 1) == Int(span.end)
  }
}

proof fn part_reads_the_same(part: Part, bytes: [u8], longer: [u8]) {
  require bytes.is_prefix_of(longer)
  claim if part.size_in(bytes) is some(size) { part.size_in(longer) == size }

  framing.head_reads_the_same(bytes, longer)
  if part is :block(head) {
    framing.block_reads_the_same(bytes, longer, head.layout.notations.size, head.predictors.size)
  }
}

// Whether these are the texts of the file's first blocks.
spec fn Unpacker.has_texts(self, texts: [List<u8>], file: List<u8>) -> Bool {
  file.size == @size <= 1 << 48 and texts.size <= @spans.size and every number, text in texts {
    @reader.text_of(file[@spans[number].start..@spans[number].end]) == text
  }
}

proof fn texts_make_the_log(unpacker: Unpacker, texts: [List<u8>], file: List<u8>, count: Int) {
  require unpacker.is_of(file), unpacker.has_texts(texts, file), 0 <= count <= texts.size
  decreases count
  claim meaning.text_of(file, unpacker.reader, count) == joined(texts[..count])

  if count == 0 { return }
  texts_make_the_log(unpacker, texts, file, count - 1)
}

proof fn all_texts_make_the_log(unpacker: Unpacker, texts: [List<u8>]) {
  require texts.size == unpacker.spans.size
  claim every file: List<u8> {
    if unpacker.is_of(file) and unpacker.has_texts(texts, file) {
      meaning.unpacks_to(file, joined(texts))
    }
  } by {
    if unpacker.is_of(file) and unpacker.has_texts(texts, file) {
      texts_make_the_log(unpacker, texts, file, texts.size)
    }
  }
}

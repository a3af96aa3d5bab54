// Writes the long lists in the report and the table, without holding all of one in memory.
import io
import parallel

const lines_per_batch = 1024

// Writes a line for each item, in order. Tracing and checking long chains is slow, so the cores
// share that work.
pub fn write_lines<T>(items: [T], add: fn([u8]) fails io.Error, line_for: pure fn(T) -> Text) {
  for batch in items.chunks(lines_per_batch) {
    for line in parallel.map(batch, line_for) { add(line) }
  }
}

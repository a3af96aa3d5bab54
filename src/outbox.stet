// The records that a logger holds in flash until a neighbor has them. They're numbered in the order
// that they came, across all boots, so a late or repeated receipt can't be taken for a newer one.
import ./records { LoggerId, Record }

const batch_size = 64

pub data Batch { first: Size, records: List<Record> }

// The number after the batch's last record, which is what its receipt says.
pub fn Batch.end(self) -> Size { @first + @records.size }

pub type Outbox {
  pub readonly waiting: Deque<Record> = Deque(),
  pub readonly first: Size = 0,  // the number of the oldest waiting record
  accepted_ends: Map<LoggerId, Size> = Map(),
}

pub fn Outbox.new() -> Outbox { Outbox {} }

pub fn Outbox.add(edit self, take record: Record) { @waiting.push_back(record) }

pub fn Outbox.next_batch(self) -> Batch? {
  // A batch is the oldest waiting records, under their own numbers.
  claim (result is none) == @waiting.is_empty()
  claim if result is some(batch) {
    batch.first == @first
      and 0 < batch.records.size <= @waiting.size
      and every i in 0..batch.records.size { batch.records[i] == @waiting[i] }
  }

  if @waiting.is_empty() { return none }
  Batch { first: @first, records: List.filled_by(min(batch_size, @waiting.size), i => @waiting[i]) }
}

// Takes over a neighbor's records. Those that it sent before, and got no receipt for, are skipped.
pub fn Outbox.accept(edit self, sender: LoggerId, batch: Batch) {
  accepted_end = @accepted_ends.get(sender) else 0
  for offset, record in batch.records {
    if batch.first + offset >= accepted_end { @add(record) }
  }

  @accepted_ends[sender] = max(accepted_end, batch.end())
}

// Drops the records that a receipt covers. Returns false if it's old, or is for no batch of ours.
pub fn Outbox.release(edit self, end: Size) -> Bool {
  // Every record from `end` on is kept, under the same number.
  claim @first == old @first or old @first < @first == end
  claim @first + @waiting.size == old @first + old @waiting.size
  claim every i in 0..@waiting.size { @waiting[i] == (old @waiting)[i + @first - old @first] }

  if not (@first < end <= @first + @waiting.size) { return false }
  for _ in @first..end { @waiting.pop_front() }
  @first = end
  true
}

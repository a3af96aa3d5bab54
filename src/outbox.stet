// The records that a logger holds in flash until a neighbor has them. They're numbered in the order
// that they came, across all boots, so a late or repeated receipt can't be taken for a newer one.
import ./records { LoggerId, Record }

const batch_size = 64

pub data Batch { first: Size, records: List<Record> }

// The number after the batch's last record, which is what its receipt says.
pub fn Batch.end(self) -> Size { @first + @records.size }

pub spec fn Batch.is_part_of(self, outbox: Outbox) -> Bool {
  @first + @records.size <= outbox.history.size
    and every i, record in @records { record == outbox.history[@first + i] }
}

pub type Outbox {
  pub readonly waiting: Deque<Record> = Deque(),
  pub readonly first: Size = 0,  // the number of the oldest waiting record
  pub readonly history: ProofOnly<List<Record>> = proof_only([]),  // all it ever held, by number
  accepted_ends: Map<LoggerId, Size> = Map(),
}
  // Every record from `first` on is still waiting, under the number that it was given.
  claim @first + @waiting.size == @history.size
  claim every i in 0..@waiting.size { @waiting[i] == @history[@first + i] }

pub fn Outbox.new() -> Outbox { Outbox {} }

// The number after the last record that this neighbor has handed over.
pub fn Outbox.accepted_end(self, sender: LoggerId) -> Size { @accepted_ends.get(sender) else 0 }

pub fn Outbox.add(edit self, take record: Record) {
  claim @history == old @history + [record] and @first == old @first
  claim every sender: LoggerId { @accepted_end(sender) == old @accepted_end(sender) }

  @history = proof_only(@history + [record])
  @waiting.push_back(record)
}

pub fn Outbox.next_batch(self) -> Batch? {
  // A batch is the oldest waiting records, under their own numbers.
  claim (result is none) == @waiting.is_empty()
  claim if result is some(batch) {
    batch.first == @first
      and 0 < batch.records.size <= @waiting.size
      and every i in 0..batch.records.size { batch.records[i] == @waiting[i] }
  }

  if @waiting.is_empty() { return none }
  Batch { first: @first, records: List.filled_by(min(batch_size, @waiting.size), i => @waiting[i]) }
}

// Takes over a neighbor's records. Those that it sent before, and got no receipt for, are skipped.
pub fn Outbox.accept(edit self, sender: LoggerId, batch: Batch) {
  spec repeats = (old @accepted_end(sender) - batch.first).clamp(0, batch.records.size)

  // Each record that's new from this sender is added, and nothing that was waiting is dropped.
  claim @history == old @history + batch.records[repeats..] and @first == old @first

  // A record is only ever taken for a repeat because of a batch from the same sender.
  claim @accepted_end(sender) == max(old @accepted_end(sender), batch.end())
  claim every other: LoggerId {
    other == sender or @accepted_end(other) == old @accepted_end(other)
  }

  accepted_end = @accepted_end(sender)
  for offset, record in batch.records {
    if batch.first + offset >= accepted_end { @add(record) }
  }

  @accepted_ends[sender] = max(accepted_end, batch.end())
}

// Drops the records that a receipt covers. Returns false if it's old, or is for no batch of ours.
pub fn Outbox.release(edit self, end: Size) -> Bool {
  // A receipt is acted on exactly when it covers some waiting records, and no others.
  claim result == (old @first < end <= old @history.size)
  claim @first == if result { end } else { old @first }

  // Every record from `end` on is kept, under the same number.
  claim @history == old @history
  claim @first + @waiting.size == old @first + old @waiting.size
  claim every i in 0..@waiting.size { @waiting[i] == (old @waiting)[i + @first - old @first] }
  claim every sender: LoggerId { @accepted_end(sender) == old @accepted_end(sender) }

  if not (@first < end <= @first + @waiting.size) { return false }
  for _ in @first..end { @waiting.pop_front() }
  @first = end
  true
}

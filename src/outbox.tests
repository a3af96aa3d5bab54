import ./records { Reading, Run }

fn numbered(counter: Int) -> Record {
  :reading(Reading { at: Run { logger: 1, boot: 1 }.at(u32(counter)), value: "0" })
}

fn Outbox.batch(self) -> Batch { @next_batch() else panic("records are waiting") }

test "a backlog goes in batches, and each receipt counts once" {
  var outbox = Outbox()
  for counter in 0..=batch_size { outbox.add(numbered(counter)) }
  expect outbox.batch().end() == batch_size
  expect outbox.release(batch_size)
  expect not outbox.release(each(0, batch_size, batch_size + 2))
  expect outbox.batch() == Batch { first: batch_size, records: [numbered(batch_size)] }
  expect outbox.release(batch_size + 1)
  expect outbox.next_batch() is none
}

test "batches that overlap add each record once, in either order" {
  var sender = Outbox(), receiver = Outbox()
  sender.add(numbered(0))
  short = sender.batch()
  sender.add(numbered(1))
  long = sender.batch()
  for batch in each([short, long, long], [long, short, long]) { receiver.accept(1, batch) }
  expect receiver.waiting == sender.waiting
}

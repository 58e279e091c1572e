// Sends the presses that were kept, in order. Every tab sends them, which is safe, since the server
// keeps a receipt for each.
import ../../share/press { Batch, batch_size }
import ../../src/presses
import ./connection { call_within }
import ./outbox
import ./report { Outcome }
import ./server_clock

// This is a view so that it starts once the first screen is drawn, which a call would hold up.
pub view Sender() {
  task send_waiting {
    loop {
      await until not outbox.waiting.is_empty() and not Server.session_ended
      await send_batch() catch _ { await sleep(1s) }
    }
  }
}

fn send_batch() {
  await server_clock.ask_server()
  queue = outbox.waiting
  batch = Batch.of(queue[..min(queue.size, batch_size)].map(item => item.as_kept()))
    else panic("that's no more than a batch")
  if batch.is_empty() { return }
  fates = await call_within(30s, () => await Server.presses.send_kept(batch))
  var outcomes = List<Outcome>()
  for at, kept in batch {
    fate = fates.get(at) else panic("each press has a fate")
    outcomes.push(Outcome { press: kept.press, fate })
  }

  outbox.record(outcomes)
}

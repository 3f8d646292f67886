// Queues what each client has yet to be sent, and wakes their connection to send it.
part of market

const output_added = tasks.Notify.new()

pub fn output_added_for(id: ClientId) -> tasks.Notify { output_added.derive(Int(id)) }

// Queues one or more lines for a client.
pub fn Market.tell(edit self, edit tx: Tx, id: ClientId, text: Str) {
  edit outbox = @clients.at_to_edit(id).outbox
  if outbox.has_overflowed { return }
  outbox.text.add("{text}\n")
  outbox.has_overflowed = outbox.text.size > max_outbox_size
  tx.wake_all(output_added_for(id))
}

fn Market.tell_table(edit self, edit tx: Tx, table_name: Name, text: Str) {
  for id in @rooms.at(table_name).ids() { @tell(edit tx, id, text) }
}

pub fn Market.has_output(self, id: ClientId) -> Bool { @clients.at(id).outbox != Outbox {} }

pub fn Market.has_moved(self, id: ClientId) -> Bool { @clients.at(id).outbox.has_moved }

pub fn Market.take_outbox(edit self, id: ClientId) -> Outbox {
  replace(edit @clients.at_to_edit(id).outbox, Outbox {})
}

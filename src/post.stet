// An outbox for each connection. Only a connection's own task writes to its socket, so replies and
// news stay in order, and a slow reader delays nobody else.
import shared_state { Table, Tx, Visitor }
import tasks

// A client that falls further behind than this is disconnected.
const max_outbox_size = 512 << 10
const output_added = tasks.Notify.new()

pub type ClientId = Int

// One or more lines for one client, without the last newline.
pub data Letter { client: ClientId, text: Text }

// What a client has yet to be sent. If `is_last` is set, its connection ends after that.
pub data Outbox { text: Text = "", is_last: Bool = false }

fn Outbox.accepts(self, text: Str) -> Bool {
  not @is_last and @text.size + text.size <= max_outbox_size
}

pub type Post { outboxes: Table<ClientId, Outbox> = Table(), next_client: ClientId = 0 }

pub fn Post.new() -> Post { Post {} }

pub fn Post.visit_tables(edit self, edit visitor: Visitor) { @outboxes.visit(edit visitor) }

// This is woken whenever the client's outbox is added to.
pub fn doorbell(client: ClientId) -> tasks.Notify { output_added.derive(client) }

pub fn Post.open(edit self) -> ClientId {
  client = @next_client
  @next_client += 1
  @outboxes.put(client, Outbox {})
  client
}

pub fn Post.close(edit self, client: ClientId) { @outboxes.remove(client) }

// Whether `send` would pass this on.
pub fn Post.accepts(self, client: ClientId, text: Str) -> Bool {
  @outboxes.at(client).accepts(text)
}

pub fn Post.send(edit self, edit tx: Tx, client: ClientId, text: Str) {
  edit outbox = @outboxes.at_to_edit(client)
  if outbox.is_last { return }
  outbox.is_last = not outbox.accepts(text)
  outbox.text.add(if outbox.is_last { "You fell too far behind.\n" } else { "{text}\n" })
  tx.wake_all(doorbell(client))
}

pub fn Post.deliver(edit self, edit tx: Tx, letters: [Letter]) {
  for letter in letters { @send(edit tx, letter.client, letter.text) }
}

// Sends a last line, after which the connection ends.
pub fn Post.hang_up(edit self, edit tx: Tx, client: ClientId, text: Str) {
  @send(edit tx, client, text)
  @outboxes.at_to_edit(client).is_last = true
}

pub fn Post.has_mail(self, client: ClientId) -> Bool { @outboxes.at(client).text != "" }

pub fn Post.collect(edit self, client: ClientId) -> Outbox {
  edit outbox = @outboxes.at_to_edit(client)
  Outbox { text: replace(edit outbox.text, ""), is_last: outbox.is_last }
}

test "a client that never reads is cut off, and the others aren't" {
  var post = Post.new(), tx = Tx.for_test()
  slow = post.open()
  quick = post.open()
  line = "x".repeat(100 << 10)
  for _ in 0..10 {
    post.deliver(edit tx, [
      Letter { client: slow, text: line },
      Letter { client: quick, text: line },
    ])
    expect post.collect(quick) == Outbox { text: "{line}\n" }
  }

  expected = "{line}\n".repeat(5) + "You fell too far behind.\n"
  expect post.collect(slow) == Outbox { text: expected, is_last: true }
}

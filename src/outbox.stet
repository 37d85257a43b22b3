// What each member has yet to be sent. Only a member's own task writes to their socket, so replies
// and notices stay in order, and a slow client delays nobody else.
import shared_state { Table, Tx, Visitor }
import tasks

const max_size = 64 << 10  // A client that falls further behind than this is disconnected.
const output_added = tasks.Notify.new()

// Identifies a connection that has joined a town. A name is only unique within its town.
pub data Member { town: Text, name: Text }

// Wakes the member's task when their outbox has something new.
pub fn Member.bell(self) -> tasks.Notify { output_added.derive_from_text("{@town} {@name}") }

// If `is_last` is set, the connection ends once this has been sent.
pub data Outbox { text: Text = "", is_last: Bool = false }

pub type Outboxes { by_member: Table<Member, Outbox> }

pub fn Outboxes.new() -> Outboxes { Outboxes { by_member: Table() } }

pub fn Outboxes.visit(edit self, edit visitor: Visitor) { @by_member.visit(edit visitor) }

pub fn Outboxes.open(edit self, member: Member) { @by_member.put(member, Outbox {}) }

pub fn Outboxes.close(edit self, member: Member) { @by_member.remove(member) }

// Queues one or more lines, and ends the last of them.
pub fn Outboxes.tell(edit self, edit tx: Tx, member: Member, lines: Str) {
  edit outbox = @by_member.at_to_edit(member)
  if outbox.is_last { return }
  outbox.is_last = outbox.text.size + lines.size >= max_size
  outbox.text.add(if outbox.is_last { "You fell too far behind.\n" } else { "{lines}\n" })
  tx.wake_all(member.bell())
}

pub fn Outboxes.has_output(self, member: Member) -> Bool { @by_member.at(member).text != "" }

pub fn Outboxes.collect(edit self, member: Member) -> Outbox {
  replace(edit @by_member.at_to_edit(member), Outbox {})
}

test "an outbox that overflows says so, and takes no more" {
  ann = Member { town: "belfry", name: "ann" }
  var outboxes = Outboxes(), tx = Tx.for_test()
  outboxes.open(ann)
  for _ in 0..100 { outboxes.tell(edit tx, ann, "C".repeat(1023)) }

  outbox = outboxes.collect(ann)
  expect outbox.is_last
  expect outbox.text.lines().size == 65
  expect outbox.text.ends_with("C\nYou fell too far behind.\n")
}

// What each member has yet to be sent. Only a member's own task writes to their socket, so replies
// and notices stay in order, and a slow client delays nobody else.
import shared_state { Table, Tx, Visitor }
import tasks
import ./computer { Level }
import ./wording

const max_size = 64 << 10  // A client that falls further behind than this is disconnected.
const output_added = tasks.Notify.new()

// Identifies somebody in a town. A name is only unique within its town, and is free again once its
// member is out, so `serial` tells apart those who have had it. A computer player has a level, and
// no connection or outbox.
pub data Member { town: Text, name: Text, serial: Int, level: Level? = none }

pub fn Member.is_person(self) -> Bool { @level is none }

// Wakes the member's task when their outbox has something new.
pub fn Member.bell(self) -> tasks.Notify { output_added.derive(@serial) }

// If `is_last` is set, the connection ends once this has been sent.
pub data Outbox { text: Text = "", is_last: Bool = false }

pub type Outboxes { by_member: Table<Member, Outbox> }

pub fn Outboxes.new() -> Outboxes { Outboxes { by_member: Table() } }

pub fn Outboxes.visit(edit self, edit visitor: Visitor) { @by_member.visit(edit visitor) }

pub fn Outboxes.open(edit self, member: Member) {
  claim @of(member) == Backlog { text: [], is_last: false }
  claim every other: Member { other == member or @of(other) == (old self).of(other) }

  @by_member.put(member, Outbox {})
}

pub fn Outboxes.close(edit self, member: Member) {
  claim @of(member) is none
  claim every other: Member { other == member or @of(other) == (old self).of(other) }

  @by_member.remove(member)
}

// An outbox, as claims see it.
pub spec data Backlog { text: List<u8>, is_last: Bool }

pub spec fn Outboxes.of(self, member: Member) -> Backlog? {
  outbox = try @by_member.get(member)
  Backlog { text: outbox.text.bytes, is_last: outbox.is_last }
}

// These lines are waiting for the member, unless they have fallen too far behind.
pub spec fn Outboxes.holds(self, member: Member, lines: [u8]) -> Bool {
  @of(member) is some(outbox) and (outbox.is_last or outbox.text.contains(lines))
}

// What a backlog becomes when its member is told some lines. They're cut off exactly when they
// would be over 64 KB behind, counting the last newline.
pub spec fn after_telling(backlog: Backlog?, lines: [u8]) -> Backlog? {
  opaque
  before = try backlog
  if before.is_last { return before }
  if before.text.size + lines.size + 1 > 65_536 {
    return Backlog { text: before.text + "You fell too far behind.\n".bytes, is_last: true }
  }

  Backlog { text: before.text + lines + ['\n'], is_last: false }
}

// Nothing that was waiting has been lost.
pub spec fn Outboxes.keeps(self, before: Outboxes) -> Bool {
  every member: Member {
    every lines: Text {
      if before.holds(member, lines) { @holds(member, lines) }
    }
  }
}

// Queues one or more lines, and ends the last of them.
pub fn Outboxes.tell(edit self, edit tx: Tx, member: Member, lines: Str) {
  claim @holds(member, lines) and @keeps(old self)
  claim every other: Member { other == member or @of(other) == (old self).of(other) }
  claim @of(member) == after_telling((old self).of(member), lines)

  edit outbox = @by_member.at_to_edit(member)
  if outbox.is_last { return }
  outbox.is_last = outbox.text.size + lines.size >= max_size
  outbox.text.add("{if outbox.is_last { wording.too_far_behind } else { lines }}\n")
  tx.wake_all(member.bell())
}

pub fn Outboxes.has_output(self, member: Member) -> Bool { @by_member.at(member).text != "" }

pub fn Outboxes.collect(edit self, member: Member) -> Outbox {
  claim (old self).of(member) == Backlog { text: result.text.bytes, is_last: result.is_last }
  claim @of(member) is some(left) and left.text.size == 0
  claim every other: Member { other == member or @of(other) == (old self).of(other) }

  replace(edit @by_member.at_to_edit(member), Outbox {})
}

test "an outbox that overflows says so, and takes no more" {
  ann = Member { town: "belfry", name: "ann", serial: 1 }
  var outboxes = Outboxes(), tx = Tx.for_test()
  outboxes.open(ann)
  for _ in 0..100 { outboxes.tell(edit tx, ann, "C".repeat(1023)) }

  outbox = outboxes.collect(ann)
  expect outbox.is_last
  expect outbox.text.lines().size == 65
  expect outbox.text.ends_with("C\nYou fell too far behind.\n")
}

// The state that all connections share: the towns, and who is in each. A change runs on a draft, so
// if it fails or panics, the state stays as it was and the other connections carry on.
import shared_state { SharedState, Table, Tx, Visitor }
import ./outbox { Member, Outboxes }

const max_members = 6

pub shared port Shared = SharedState<State>

// A town exists for as long as it has members, so the listener's limit on connections bounds these.
data Town { members: List<Text> = [] }

pub type State { towns: Table<Text, Town> = Table(), pub outboxes: Outboxes = Outboxes() }

fn State.visit_tables(edit self, edit visitor: Visitor) {
  @towns.visit(edit visitor)
  @outboxes.visit(edit visitor)
}

pub fn new() -> SharedState<State> { shared_state.new(State {}, State.visit_tables) }

pub table TownRefusal | reason: Str {
  name_taken          | "Somebody in that town has that name."
  town_full           | "That town is full. Try another: join NAME TOWN"
}

pub fn State.join(edit self, edit tx: Tx, member: Member) {
  members = @towns.get_or_insert(member.town, Town {}).members
  if members.has(member.name) { fail TownRefusal.name_taken }
  if members.size >= max_members { fail TownRefusal.town_full }

  everyone = members + [member.name]
  @announce(edit tx, member.town, "{member.name} arrives.")
  @towns.at_to_edit(member.town).members = everyone
  @outboxes.open(member)
  @outboxes.tell(edit tx, member, "Welcome to {member.town}. Here now: {everyone.join(", ")}.")
}

pub fn State.leave(edit self, edit tx: Tx, member: Member) {
  @outboxes.close(member)
  edit town = @towns.at_to_edit(member.town)
  town.members.retain(name => name != member.name)
  if town.members.is_empty() { return @towns.remove(member.town) }

  @announce(edit tx, member.town, "{member.name} leaves.")
}

fn State.announce(edit self, edit tx: Tx, town: Str, lines: Str) {
  for name in @towns.at(town).members { @outboxes.tell(edit tx, Member { town, name }, lines) }
}

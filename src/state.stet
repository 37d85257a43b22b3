// The state that all connections share: the towns, and who is in each. A change runs on a draft, so
// if it fails or panics, the state stays as it was and the other connections carry on.
import shared_state { SharedState, Table, Visitor }

const max_members = 6

pub shared port Shared = SharedState<State>

// Identifies a connection that has joined a town. A name is only unique within its town.
pub data Member { town: Text, name: Text }

// A town exists for as long as it has members, so the listener's limit on connections bounds these.
data Town { members: List<Text> = [] }

pub type State { towns: Table<Text, Town> = Table() }

fn State.visit_tables(edit self, edit visitor: Visitor) { @towns.visit(edit visitor) }

pub fn new() -> SharedState<State> { shared_state.new(State {}, State.visit_tables) }

pub table TownRefusal | reason: Str {
  name_taken          | "Somebody in that town has that name."
  town_full           | "That town is full. Try another: join NAME TOWN"
}

// Returns everyone who is now in the town.
pub fn State.join(edit self, member: Member) -> List<Text> {
  edit town = @towns.get_or_insert(member.town, Town {})
  if town.members.has(member.name) { fail TownRefusal.name_taken }
  if town.members.size >= max_members { fail TownRefusal.town_full }
  town.members.push(member.name)
  town.members
}

pub fn State.leave(edit self, member: Member) {
  edit town = @towns.at_to_edit(member.town)
  town.members.retain(name => name != member.name)
  if town.members.is_empty() { @towns.remove(member.town) }
}

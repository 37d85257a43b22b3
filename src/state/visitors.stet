// The limit on visitors, who are those that come or go while a game that they aren't playing is
// under way. Anybody can do that as often as they like, and announcing it all could leave a player
// too far behind in reading. So each town counts these lines in `visitor_lines`, until its game
// ends.
part of state

const max_visitor_lines = 21  // The last of these says that there are too many.

// Tells the town that this member arrives or goes, unless they're one visitor too many.
fn State.announce_coming_or_going(edit self, edit tx: Tx, member: Member, news: Str) {
  claim @keeps_other_towns(old self, member.town)
  claim (old @towns).get(member.town) is some(before)
    and @towns.get(member.town) is some(after)
    and identical(after, Town { ..before, visitor_lines: after.visitor_lines })
    and has_told_within_visitor_limit(self, old self, member, news)

  edit town = @towns.at_to_edit(member.town)
  is_visitor = town.game is some(current) and current.seat_of(member.name) is none
  if not is_visitor { return @announce(edit tx, member.town, news) }
  if town.visitor_lines >= max_visitor_lines { return }

  town.visitor_lines += 1
  line = if town.visitor_lines < max_visitor_lines { news } else { wording.too_many_visitors }
  @announce(edit tx, member.town, line)
}

// The terms below are for claims. They have their own numbers, so that a slip above shows.

// The town's people have been told that this member came or went. If that was a visitor, the line
// is counted. The 21st says that there are too many, and after it nobody is told anything.
spec fn has_told_within_visitor_limit(
  after: State,
  before: State,
  member: Member,
  news: [u8],
) -> Bool {
  town_before = before.towns.get(member.town) else return false
  town_after = after.towns.get(member.town) else return false
  count = town_before.visitor_lines
  if town_before.game is none or town_before.game?.seat_of(member.name) is not none {
    town_after.visitor_lines == count
      and has_told_only(after.outboxes, before.outboxes, town_after.people(), news)
  } else if count < 21 {
    line = if count < 20 { news } else { wording.too_many_visitors.bytes }
    town_after.visitor_lines == count + 1
      and has_told_only(after.outboxes, before.outboxes, town_after.people(), line)
  } else {
    town_after.visitor_lines == count and identical(after.outboxes, before.outboxes)
  }
}

// A game that goes on hasn't forgotten any line that it was told of its visitors.
spec fn has_no_fewer_visitor_lines(after: Town?, before: Town?) -> Bool {
  if after is some(town_after) and town_after.game is not none and before is some(town_before) {
    town_after.visitor_lines >= town_before.visitor_lines
  }
}

// A game that goes on has neither forgotten such a line nor been told another.
spec fn has_same_visitor_lines(after: Town?, before: Town?) -> Bool {
  if after is some(town_after) and town_after.game is not none and before is some(town_before) {
    town_after.visitor_lines == town_before.visitor_lines
  }
}

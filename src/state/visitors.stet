// The limit on what a game is told of its visitors.
part of state

// Anybody can come and go as often as they like, so a game is only told so much of its watchers.
// Otherwise they could leave a player too far behind in reading.
fn State.announce_coming_or_going(edit self, edit tx: Tx, member: Member, news: Str) {
  claim @keeps_other_towns(old self, member.town)
  claim (old @towns).get(member.town) is some(town)
    and @towns.get(member.town) is some(after)
    and identical(after, Town { ..town, visitor_lines: after.visitor_lines })
    and has_told_of(@outboxes, old @outboxes, after, town, member.name, news)

  edit town = @towns.at_to_edit(member.town)
  is_watcher = town.game is some(current) and current.seat_of(member.name) is none
  if not is_watcher { return @announce(edit tx, member.town, news) }
  if town.visitor_lines > max_visitor_news { return }

  line = if town.visitor_lines < max_visitor_news { news } else { wording.too_many_visitors }
  town.visitor_lines += 1
  @announce(edit tx, member.town, line)
}

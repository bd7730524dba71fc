// Splits payments into groups that are small enough to load at once. It's a module of its own so
// that a change can't ask for any other list of payments.
import ./lines { Reference }

pub type Group { pub readonly payments: Set<Reference> }

pub fn Group.of_one(payment: Reference) -> Group { Group { payments: Set.of([payment]) } }

// Keeps their order. A group has at most `most_lines` stored lines, unless it's a single payment.
// One that has no lines yet needn't be in `stored_lines`.
pub fn split(
  payments: Set<Reference>,
  stored_lines: Map<Reference, Size>,
  most_lines: Size,
) -> List<Group> {
  var groups = List<Group>(), gathered = Set<Reference>(), room: Int = most_lines
  for payment in payments {
    size = stored_lines.get(payment) else 0
    if size > room and not gathered.is_empty() {
      groups.push(Group { payments: replace(edit gathered, Set()) })
      room = most_lines
    }

    gathered.add(payment)
    room -= size
  }

  if not gathered.is_empty() { groups.push(Group { payments: gathered }) }
  groups
}

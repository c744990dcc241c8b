// Sees that the start of a tree is doomed, before the second person in a remark has been seated.
// This makes the search a few times faster, and is proved not to lose it any trees.
import ./gossip { Remark }
import ./place { kinship }
import ./tree { Seat, is_in_order_of_claim, is_tree, position_of }

// `size` is how many people the finished tree will have.
pub fn is_too_late(remark: Remark, start: [Seat], size: Int) -> Bool {
  :kin_to(other, kin) = remark.fact else return false
  match (position_of(start, remark.subject), position_of(start, other)) {
    (some(at), none) => 0 <= other < size and not has_room(start, at, kin.up, kin.down)
    (none, some(at)) => 0 <= remark.subject < size and not has_room(start, at, kin.down, kin.up)
    else => false
  }
}

// A relative who's still to come can't be an ancestor, and the branch of the ancestor that the two
// share mustn't have ended yet.
fn has_room(start: [Seat], at: Int, up: Int, down: Int) -> Bool {
  (own, last) = (start[at].place, start[start.size - 1].place)
  down > 0 and 0 <= own.size - up <= own.common_prefix(last).size
}

pub proof fn spares_a_tree_that_fits(remark: Remark, family: [Seat], seated: Int) {
  require is_tree(family, family.size) and remark.fits(family) and 1 <= seated <= family.size
  claim not is_too_late(remark, family[..seated], family.size)

  :kin_to(other, _) = remark.fact else return
  subject_at = position_of(family, remark.subject) else return
  other_at = position_of(family, other) else return
  if subject_at < seated <= other_at { leaves_room(family, seated, subject_at, other_at) }
  if other_at < seated <= subject_at { leaves_room(family, seated, other_at, subject_at) }
}

proof fn leaves_room(family: [Seat], seated: Int, earlier: Int, later: Int) {
  require is_tree(family, family.size) and 0 <= earlier < seated <= later < family.size

  spec kin = kinship(family[earlier].place, family[later].place)
  claim has_room(family[..seated], earlier, kin.up, kin.down)

  is_in_order_of_claim(family, seated - 1, later)
  if earlier < seated - 1 { is_in_order_of_claim(family, earlier, seated - 1) }
}

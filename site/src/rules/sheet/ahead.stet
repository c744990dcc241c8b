// Whom the player's tree puts ahead of whom, even in a branch that isn't joined to the founder.
part of sheet

// Whether the first is the second's ancestor, or their branches part at two siblings and the
// first's is the elder. The sheet's line has no say in this.
pub spec fn sheet_puts_ahead(sheet: Sheet, one: Person, other: Person) -> Bool {
  opaque

  0 <= one < sheet.parents.size
    and 0 <= other < sheet.parents.size
    and (descends(sheet, other, one)
      or any parent in 0..sheet.parents.size { forks_at(sheet, parent, one, other) })
}

// Whether their branches part at two of this parent's children, and the first's is the elder.
pub spec fn forks_at(sheet: Sheet, parent: Person, one: Person, other: Person) -> Bool {
  any elder in 0..sheet.parents.size {
    any younger in 0..sheet.parents.size {
      sheet.parents[elder] == parent and parts_at(sheet, elder, younger, one, other)
    }
  }
}

pub spec fn parts_at(
  sheet: Sheet,
  elder: Person,
  younger: Person,
  one: Person,
  other: Person,
) -> Bool {
  0 <= one < sheet.parents.size
    and 0 <= other < sheet.parents.size
    and is_elder(sheet, elder, younger)
    and sheet.is_in_branch_of(one, elder)
    and sheet.is_in_branch_of(other, younger)
}

pub fn Sheet.puts_ahead(self, one: Person, other: Person) -> Bool {
  require 0 <= one < @parents.size and 0 <= other < @parents.size
  claim result == sheet_puts_ahead(self, one, other)

  (one != other and @is_in_branch_of(other, one)) or @fork(one, other) is not none
}

// If the first is ahead by being in an elder sibling's branch, this returns those siblings' parent.
pub fn Sheet.fork(self, one: Person, other: Person) -> Person? {
  require 0 <= one < @parents.size and 0 <= other < @parents.size
  claim terminates
  decreases @generations[one]
  claim match result {
    some(parent) => 0 <= parent < @parents.size and forks_at(self, parent, one, other)
    none => every elder in 0..@parents.size {
      every younger in 0..@parents.size { not parts_at(self, elder, younger, one, other) }
    }
  }

  parent = try @parents[one]
  brood = @children(parent)
  rank = try brood.find(one)
  if brood[rank + 1..].any(younger => @is_in_branch_of(other, younger)) { return parent }
  @fork(parent, other)
}

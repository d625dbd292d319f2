// Shows that listing two holdings as one keeps the bytes of each kind.
part of holdings

spec fn are_grouped(groups: Map<Group, Holding>) -> Bool {
  every group, holding in groups {
    group.is_unreadable == holding.is_unreadable
      and every project: Str { group.users.has(project) == holding.users.has(project) }
  }
}

proof fn merging_adds(kind: Kind, before: [Holding], after: [Holding], at: Int, part: Holding) {
  require 0 <= at < before.size, after.size == before.size
  require identical(after, before.with_item_at(at, after[at]))
  require after[at].bytes == before[at].bytes + part.bytes
  require kind.fits(before[at]) == kind.fits(part), kind.fits(after[at]) == kind.fits(part)
  claim kind.bytes_held(after) == kind.bytes_held(before) + kind.bytes_of(part)
}

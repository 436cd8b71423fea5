// A lemma for the claim that writing a word ends.
part of words

proof fn more_bans_leave_fewer(all: [Contraction], forbidden: [Text], more: [Text]) {
  claim count_unbanned(all, forbidden + more) <= count_unbanned(all, forbidden)
  claim if any each in all {
    more.has(each.name()) and not bans.is_banned(forbidden, each.name())
  } {
    count_unbanned(all, forbidden + more) < count_unbanned(all, forbidden)
  }

  if not all.is_empty() { more_bans_leave_fewer(all[..all.size - 1], forbidden, more) }
}

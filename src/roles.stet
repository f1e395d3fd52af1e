// Everyone who signs in works for the distributor, and may see every bar.

// A role may do all that the lower ranks may. A route for managers takes an `http.Staff`.
pub table Role | rank: Int {
  driver       | 0
  manager      | 1
  owner        | 2
}

// An owner's account may have a higher rank than the table gives.
pub fn Role.of_rank(rank: Int) -> Role {
  if rank >= Role.owner.rank { return :owner }
  Role.all.first_where(role => role.rank == rank) else panic("no rank is below a driver's")
}

// Staff can dismiss just those of a lower rank, so a new owner is put above every account there is.
pub fn rank_of_new_owner(ranks: [Int]) -> Int {
  claim result >= Role.owner.rank and every rank in ranks { rank < result }

  max((ranks.max() else 0) + 1, Role.owner.rank)
}

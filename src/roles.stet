// Everyone who signs in works for the distributor, and may see every bar.

// A role may do all that the lower ranks may. A route for managers takes an `http.Staff`.
pub table Role | rank: Int {
  driver       | 0
  manager      | 1
  owner        | 2
}

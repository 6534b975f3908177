// What a caller may choose about the matrices.

// How many matrices there may be.
pub type MatrixCount =
  // As many as make the text shortest.
  | unlimited
  // No more than this.
  | at_most(Int)
  // The number of distinct jobs divided by the job limit, rounded up.
  | fewest

// The most matrices that this allows, given the fewest that could hold the jobs.
pub fn MatrixCount.most(self, fewest: Int) -> Int {
  match self {
    :unlimited => Int.max_value()
    :at_most(most) => most
    :fewest => fewest
  }
}

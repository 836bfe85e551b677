// Log factorials, from the GNU C library's lgamma. log_factorials.c answers the port, in a sandbox.

pub port LogFactorials {
  // Returns ln(k!) for each k from `first` through `last`.
  through(first: Size, last: Size) readonly -> List<F64>
    require first <= last
    guarded claim result.size == last - first + 1
}

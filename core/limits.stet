// The checks that keep a call finite.

// Stops a call whose input is too large to count in. That takes over four billion different
// characters or tokens, or a table of 2^48 cells, so in practice memory runs out first.
pub fn too_large() -> never { panic("the block is too large to compare") }

// Goes in a loop whose progress is only known from a claim. The test can't fail, but a program that
// adds this package doesn't prove those claims. Without it, `stet add` would report that the loop
// may not end, and a program that says `must terminate` couldn't be released.
pub inline fn show_progress(has_moved_on: Bool) {
  proved require has_moved_on

  if not has_moved_on { never }
}

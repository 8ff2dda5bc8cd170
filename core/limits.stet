// Stops a call whose input is too large to count in. That takes over four billion different
// characters or tokens, or a table of 2^48 cells, so in practice memory runs out first.
pub fn too_large() -> never { panic("the block is too large to compare") }

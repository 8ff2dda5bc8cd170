# highlights
Pairs the removed and added lines of a changed block by similarity, then marks the words or characters that differ within each pair.

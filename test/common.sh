# What the scripts share. They read it in, so it has no #! line and isn't run by itself.

# An awk function that gives a row's letters, from its number counting from 0.
row_letters='
  function letters(row) {
    return (row < 26 ? "" : letters(int(row / 26) - 1)) sprintf("%c", 65 + row % 26)
  }'

write_largest_grid() {
  printf 'rows 1000\ntubes-per-row 1000\ntube-pitch 25.4\nrow-pitch 22\ndiameter 9.52\n'
}

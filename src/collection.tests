import ./samples { better_header, read_csv }

test "repeated runs make one entry, at their geometric mean" {
  found = read_csv(better_header + "A,1970,Mix,1,\nB,1980,Mix,2,\nB,1980,Mix,8,\n")
  expect found.entries.size == 2
  expect found.entries[1].mean_log().is_near(F64(4).ln(), 1e-12)
}

test "a name can't leave its folder, hide, pass for an option or upset a terminal" {
  expect is_file_name(each("a", "gcc-13.2_x86+deb~1.tar.gz", "n".repeat(200)))
  expect not is_file_name(
    each("", "..", ".profile", "-rf", "a/b", "a\\b", "a b", "a\n", "é", "n".repeat(201))
  )
}

// main.stet's claims take these two functions' word for it.
test "spools and staged copies are outside the released folder" {
  expect spool("data", "one").display() == "data/spool/one"
  expect staged("data", "one").display() == "data/staging/one"
  name = each("..", "../released/a")
  expect not spool("data", name).is_valid() and not staged("data", name).is_valid()
}

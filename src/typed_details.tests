test "a name is put on one line and trimmed" {
  expect Details { name: "\u{a0}Dunn\r\nFuel\n" }.clean_name() == "Dunn Fuel"
}

test "any name can be cleaned, and cleaning it isn't a renaming" (name: BusinessName) {
  typed = Details { name }
  expect typed.keeps_name(typed.clean_name())
}

test "a saved name is kept if it's typed as it is, even one that was never trimmed" {
  expect Details { name: "Dunn Fuel " }.keeps_name("Dunn Fuel ")
  expect not Details { name: "Dunn Fuel" }.keeps_name("Dunn Fuel ")
  expect not Details { name: "Dunn  Fuel" }.keeps_name("Dunn Fuel")
}

test "only an OTHER is given a name, and its case counts" {
  aliases = parse(["Tau X-1=Crab", "M1=Crab", "crab=Cancer"])
  expect aliases.name_for("Tau X-1") == "Crab" and aliases.name_for("M1") == "Crab"
  expect aliases.name_for("crab") == "Cancer"
  expect aliases.name_for(each("Crab", "m1", "Vela")) is none
}

test "both names are read as they look" {
  aliases = parse([" b2\u{a0} Boo\u{308}\t= Crab \u{200b} Nebula "])
  expect aliases.name_for("b2 Bo\u{f6}") == "Crab Nebula"
}

test "an alias needs exactly one =" {
  typed = each("", "Crab", "M1==Crab", "M1=Tau X-1=Crab", "M1=Crab=", "=M1=Crab")
  expect parse(["A=B", typed]) fails Problem.not_a_pair(_)
}

test "neither side can be blank" {
  typed = each("=", "M1=", "=Crab", "M1= ", "\u{a0}\u{200b}=Crab")
  expect parse(["A=B", typed]) fails Problem.blank(_)
}

test "two aliases can't have the same OTHER, even if they agree" {
  expect parse([
    "M1=Crab",
    "A=B",
    each("M1=Vela", "M1=Crab", " M\u{ad}1 =Vela"),
  ]) fails Problem.repeated("M1")
}

test "no name can be both an OTHER and a NAME, whichever comes first" {
  expect parse(["M 1=M  1"]) fails Problem.on_both_sides("M 1")
  expect parse(["M1=Tau", "Tau=Crab"]) fails Problem.on_both_sides("Tau")
  expect parse(["Tau=Crab", "M1=Tau"]) fails Problem.on_both_sides("Tau")
  expect parse(["M1=Crab", "Crab=M1"]) fails Problem.on_both_sides("Crab")
}

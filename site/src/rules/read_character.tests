fn character_in(text: Str) -> Character? {
  var scanner = Scanner(text)
  read_character(edit scanner)
}

expect character_in("F.R") == :fixed
expect character_in("F.Fl") == :fixed_and_flashing([1])
expect character_in("Fl (2 + 1)") == :flashing([2, 1])
expect character_in("FL(3)") == :flashing([3])
expect character_in("Fl(occas)") == :flashing([1])
expect character_in("L.Fl") == :long_flashing([1])
expect character_in("Occ(2)") == :occulting([2])
expect character_in("Iso") == :isophase
expect character_in("Q") == :quick(:quick, :continuous)
expect character_in("IVQ") == :quick(:very_quick, :interrupted)
expect character_in("UQ(9)") == :quick(:ultra_quick, :grouped([9]))
expect character_in("VQ(6) + LFl") == :quick(:very_quick, :then_long_flash(6))
expect character_in("Mo(u)") == :morse("U")
expect character_in("WRG") is none

test "brackets that are empty, open or out of range are refused" {
  text = each(
    "Fl()",
    "Fl(",
    "Fl(3",
    "Fl(0)",
    "Fl(31)",
    "Fl(2+)",
    "Fl(1+1+1+1+1)",
    "Mo",
    "Mo()",
    "Mo(A+B)",
  )
  expect character_in(text) fails Unreadable { .. }
}

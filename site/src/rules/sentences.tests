// Whether the need is met when both, only the bat, only the seal and neither is an animal.
fn truth_table(need: Need) -> List<Bool> {
  both = Cast().recast(:sea_seal)
  [both, Cast(), both.recast(:wooden_bat), Cast().recast(:wooden_bat)].map(
    cast => need.is_met(cast)
  )
}

test "each kind of need is met by the right casts" {
  expect truth_table(:can(:bat, :eat)) == [true, true, false, false]
  expect truth_table(:either(:bat, :seal, :eat)) == [true, true, true, false]
  expect truth_table(:just_one(:bat, :seal, :eat)) == [false, true, true, false]
  expect truth_table(:alike(:bat, :seal, :eat)) == [true, false, false, true]
}

test "of two things that are the same height, neither is bigger" {
  expect truth_table(:bigger(:bat, :seal)) == [false, true, false, true]
  expect truth_table(:bigger(:seal, :bat)) == [true, false, false, false]
}

test "a sentence is cut at its ambiguous words" {
  sentence = Sentence { text: "A *bat*, a *seal* — oh!" }
  expect sentence.plain_text() == "A bat, a seal — oh!"
  expect sentence.pieces()
    == [:plain("A "), :word(:bat, ","), :plain(" a "), :word(:seal, ""), :plain(" — oh!")]
}

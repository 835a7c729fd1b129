const snoring = Sentence { text: "One snores.", needs: [:just_one(:bat, :pitcher, :snore)] }
const pouring = Sentence { text: "One pours.", needs: [:either(:pitcher, :trunk, :pour)] }
const hiding = Sentence { text: "It's hollow.", needs: [:can(:trunk, :hollow)] }
const idle = Sentence { text: "It rained." }

test "a switch that breaks nothing changes one word" {
  switch = Switch { from: Cast(), wanted: :tree }
  expect switch.nearest([snoring, pouring]) == Cast().recast(:tree)
  expect switch.nearest([]) == Cast().recast(:tree)
}

test "a switch runs on through the sentences" {
  switch = Switch { from: Cast(), wanted: :wooden_bat }
  expected = Cast().recast(:wooden_bat).recast(:ballplayer).recast(:elephant)
  expect switch.nearest([snoring, pouring]) == expected
}

test "of two senses that would do, the one that upsets less is taken" {
  // The trunk has to outgrow a ballplayer. An elephant would, but then the mouse would change too.
  rowing = Sentence { text: "One rows.", needs: [:either(:fan, :pitcher, :row)] }
  towering = Sentence { text: "It towers.", needs: [:bigger(:trunk, :pitcher)] }
  sneezing = Sentence { text: "One sneezes.", needs: [:just_one(:trunk, :mouse, :sneeze)] }
  from = Cast().recast(:sports_fan)
  by_tree = Cast().recast(:ballplayer).recast(:tree)
  expect Switch { from, wanted: :electric_fan }.nearest([rowing, towering, sneezing]) == by_tree
}

test "a pin holds another word, but not the one that's being switched" {
  expect Switch { from: Cast(), wanted: :wooden_bat, pins: [:trunk] }.nearest([snoring, pouring])
    is none
  expect Switch { from: Cast(), wanted: :wooden_bat, pins: [:bat] }.nearest([snoring]) is not none
}

test "the obstacle is the sentence that rules out the last answer" {
  story = [idle, snoring, pouring, idle, hiding, idle]
  expect Switch { from: Cast(), wanted: :wooden_bat }.find_obstacle(story) == 4
  expect Switch { from: Cast(), wanted: :wooden_bat, pins: [:trunk] }.find_obstacle(story) == 2
  expect Switch { from: Cast(), wanted: :wooden_bat, pins: [:pitcher] }.find_obstacle(story) == 1
  expect Switch { from: Cast(), wanted: :tree }.find_obstacle(story) is none
}

test "of two ways that change equally few words, the one that's listed first is taken" {
  // Either an elephant or a tree would tower over the ballplayer.
  towering = Sentence { text: "It towers.", needs: [:bigger(:trunk, :pitcher)] }
  expect Switch { from: Cast(), wanted: :ballplayer }.nearest([towering])
    == Cast().recast(:ballplayer).recast(:elephant)

  // Here either the bat or the pitcher could change. The earlier word gets its earlier sense, which
  // may mean changing it or leaving it alone.
  ballplayer = Cast().recast(:ballplayer)
  expect Switch { from: ballplayer, wanted: :tree }.nearest([snoring]) == Cast().recast(:tree)
  wooden_bat = Cast().recast(:wooden_bat)
  expect Switch { from: wooden_bat, wanted: :tree }.nearest([snoring]) == Cast().recast(:tree)
}

// words.stet says who has each ability. This says what each thing can do, as the reader is told it.
fn abilities_of(label: Str) -> Text {
  sense = Sense.all.first_where(it => it.label == label) else panic("no sense has that label")
  "{sense.name}: "
    + Ability.all.filter(ability => sense.can(ability)).map(ability => ability.phrase).join(", ")
}

const alive = "can snore, can sneeze, can squeal, can eat, can drink, can dance"
const human = "{alive}, can hold things, can clap, can row, can throw, has hands"

test abilities_of {
  "a furry bat"         => "furry_bat: {alive}, can fly, can hold things"
  "a wooden bat"        => "wooden_bat: is made of wood"
  "a water jug"         => "jug: can pour, has room inside"
  "a baseball player"   => "ballplayer: {human}"
  "a treasure chest"    => "chest: is made of wood, has room inside"
  "an elephant’s trunk" => "elephant: {alive}, can pour, can blow a gale, can hold things"
  "a tree trunk"        => "tree: is made of wood, has room inside"
  "a wax seal"          => "wax_seal: "
  "a seal from the sea" => "sea_seal: {alive}, can hold things, can clap, has whiskers"
  "a long-legged bird"  => "bird_crane: {alive}, can fly, can hold things"
  "a building crane"    => "tower_crane: can hold things"
  "a paper crane"       => "paper_crane: "
  "a squeaky mouse"     => "furry_mouse: {alive}, can hold things, has whiskers"
  "a computer mouse"    => "computer_mouse: has a plug"
  "an electric fan"     => "electric_fan: can blow a gale, has a plug"
  "a sports fan"        => "sports_fan: {human}"
  "a queen"             => "queen: {human}"
  "a measuring stick"   => "measuring_stick: is made of wood"
}

// The book's dictionary: its ambiguous words, what each can mean, and what each meaning can do.

// These are in the order that the story brings them in.
pub type Word = bat | pitcher | trunk | seal | crane | mouse | fan | ruler

// A height decides which of two things is bigger, and is also how tall the thing is drawn.
pub table Sense   | word: Word | label: Str            | height: Int {
  furry_bat       | :bat       | "a furry bat"         | 85
  wooden_bat      | :bat       | "a wooden bat"        | 150
  jug             | :pitcher   | "a water jug"         | 110
  ballplayer      | :pitcher   | "a baseball player"   | 230
  chest           | :trunk     | "a treasure chest"    | 120
  elephant        | :trunk     | "an elephant’s trunk" | 240
  tree            | :trunk     | "a tree trunk"        | 260
  wax_seal        | :seal      | "a wax seal"          | 70
  sea_seal        | :seal      | "a seal from the sea" | 150
  bird_crane      | :crane     | "a long-legged bird"  | 215
  tower_crane     | :crane     | "a building crane"    | 320
  paper_crane     | :crane     | "a paper crane"       | 80
  furry_mouse     | :mouse     | "a squeaky mouse"     | 80
  computer_mouse  | :mouse     | "a computer mouse"    | 50
  electric_fan    | :fan       | "an electric fan"     | 150
  sports_fan      | :fan       | "a sports fan"        | 230
  queen           | :ruler     | "a queen"             | 240
  measuring_stick | :ruler     | "a measuring stick"   | 140
}

// What a sentence can ask of a thing. The phrase follows a name, as in "the bat can fly".
pub table Ability | phrase: Str {
  snore           | "can snore"
  sneeze          | "can sneeze"
  squeal          | "can squeal"
  eat             | "can eat"
  drink           | "can drink"
  dance           | "can dance"
  fly             | "can fly"
  pour            | "can pour"
  blow            | "can blow a gale"
  hold            | "can hold things"
  clap            | "can clap"
  row             | "can row"
  throw           | "can throw"
  shake_hands     | "has hands"
  whiskers        | "has whiskers"
  plug            | "has a plug"
  wooden          | "is made of wood"
  hollow          | "has room inside"
}

pub fn Sense.can(self, ability: Ability) -> Bool {
  match ability {
    :snore | :sneeze | :squeal | :eat | :drink | :dance => @is_creature()
    :fly => self is :furry_bat | :bird_crane
    :pour => self is :jug | :elephant
    :blow => self is :electric_fan | :elephant
    :hold => @is_creature() or self == :tower_crane
    :clap => @is_person() or self == :sea_seal
    :row | :throw | :shake_hands => @is_person()
    :whiskers => self is :sea_seal | :furry_mouse
    :plug => self is :computer_mouse | :electric_fan
    :wooden => self is :wooden_bat | :chest | :tree | :measuring_stick
    :hollow => self is :jug | :chest | :tree
  }
}

fn Sense.is_person(self) -> Bool { self is :ballplayer | :sports_fan | :queen }

fn Sense.is_creature(self) -> Bool {
  @is_person() or self is :furry_bat | :elephant | :sea_seal | :bird_crane | :furry_mouse
}

pub fn Word.senses(self) -> List<Sense> { Sense.all.filter(sense => sense.word == self) }

// How far down the table the other sense is, going on from the top once the bottom is reached.
pub spec fn Sense.steps_to(self, other: Sense) -> Int {
  (Int(other) - Int(self)).floor_mod(Sense.all.size)
}

// The other meanings of the same word, in the order that tapping it goes round them.
pub fn Sense.alternatives(self) -> List<Sense> {
  claim every other: Sense { result.has(other) == (other.word == @word and other != self) }
  claim every i in 0..result.size {
    every j in 0..i { @steps_to(result[j]) < @steps_to(result[i]) }
  } by {
    cases self
  }

  senses = @word.senses()
  senses.filter(other => Int(other) > Int(self)) + senses.filter(other => Int(other) < Int(self))
}

expect Sense.wooden_bat.alternatives() == [:furry_bat]
expect Sense.elephant.alternatives() == [:tree, :chest]
expect Word.all.all(word => word.senses().size >= 2)

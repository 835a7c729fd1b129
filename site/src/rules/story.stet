// The story. Each chapter can be told in a few ways, and one of them is printed as its page. No
// text here can see the cast, so a page reads the same whatever its words come to mean.
import json { Json }
import ./cast { Cast }
import ./sentences { Need, Sentence, all_work }
import ./words { Word }

pub type Chapter = barn | yard | river | wood | lake | hall | photograph | garden

// A book has one page for each chapter, and the garden's is its ending.
pub const pages_before_ending = Int(Chapter.garden)

// Where several of a chapter's pages would work, the first is printed.
pub table Page | chapter: Chapter | title: Str {
  rafters      | :barn            | "Up in the Rafters"
  pancakes     | :yard            | "Pancakes First"
  delivery     | :yard            | "Special Delivery"
  runaway      | :yard            | "Hide and Seal"
  airlift      | :river           | "Up and Over"
  ferry        | :river           | "The Flying Ferry"
  ride         | :river           | "All Aboard the Trunk"
  whiskers     | :wood            | "By a Whisker"
  umbrella     | :wood            | "Atishoo!"
  thunder      | :wood            | "Thunder and Squeals"
  oars         | :lake            | "Row, Row, Row"
  socket       | :lake            | "Plug and Sail"
  gale         | :lake            | "A Mighty Puff"
  wishes       | :hall            | "Knock on Wood"
  handshake    | :hall            | "How Do You Do?"
  dance        | :hall            | "The Birthday Ball"
  portrait     | :photograph      | "Say Cheese!"
  home_run     | :garden          | "The Bun in the Sky"
  seesaw       | :garden          | "The Seesaw"
  cocoa        | :garden          | "Cocoa by Moonlight"
  hiding       | :garden          | "Ready or Not"
  fountain     | :garden          | "The Lemonade Fountain"
}

pub Page is Json

pub fn Page.sentences(self) -> List<Sentence> { [line(opening(@chapter))] + telling(self) }

pub fn Page.words(self) -> List<Word> { words_by_page[Int(self)] }

// This is worked out as the page is built, so a word that's marked wrongly can't stop a retelling.
const words_by_page: List<List<Word>> = Page.all.map(marked_words)

fn marked_words(page: Page) -> List<Word> {
  printed = page.sentences().flat_map(sentence => sentence.words())
  Word.all.filter(word => printed.has(word))
}

pub fn Page.is_ending(self) -> Bool { @chapter == :garden }

pub fn Page.suits(self, cast: Cast) -> Bool { all_work(@sentences(), cast) }

// Whether a book that has this cast would be given this page. That asks more than `suits`, since an
// earlier page of the chapter may suit it too.
pub fn Page.is_given_to(self, cast: Cast) -> Bool {
  Page.rafters.suits(cast) and @chapter.page_for(cast) == self
}

// The page that a chapter gets with this cast.
pub fn Chapter.page_for(self, cast: Cast) -> Page? {
  claim if result is some(page) { page.chapter == self and page.suits(cast) }

  // A cast that makes the first page work has a page in every chapter.
  claim if Page.rafters.suits(cast) { result is not none }

  claim every other: Page {
    if other.chapter == self and other.suits(cast) {
      result is some(page) and Int(page) <= Int(other)
    }
  }

  Page.all.first_where(page => page.chapter == self and page.suits(cast))
}

fn line(text: Str, needs: [Need] = []) -> Sentence { Sentence { text, needs } }

table opening(chapter: Chapter) -> Str {
  :barn       => "Once upon a time, high in the rafters of a barn, there was a *bat*."
  :yard       => "That morning a birthday invitation came, with a fine fat *seal* on it."
  :river      => "The road to the party ran into a river, and on the bank stood a *crane*."
  :wood       => "In the deep, dark wood it began to rain, and they found a wet little *mouse*."
  :lake       => "Beyond the wood was a lake, on the lake was a boat, and in the boat was a big *fan*."
  :hall       => "At last they came to the castle, and there on the throne was the *ruler*."
  :photograph => "Then it was time to squeeze in for a photograph."
  :garden     => "When the cake was all gone, the moon came up over the castle garden."
}

fn telling(page: Page) -> List<Sentence> {
  match page {
    :rafters => [
      line("Under the *bat* stood a *pitcher*, and only one of the two knew how to snore.", [
        :just_one(:bat, :pitcher, :snore),
      ]),
      line(
        "The snoring went on until — SPLOSH! — water poured out of the *pitcher* or the *trunk*.",
        [:either(:pitcher, :trunk, :pour)],
      ),
    ]
    :pancakes => [
      line("“Come to the castle,” it said, “but have breakfast first.”"),
      line("So the *seal* ate exactly as many pancakes as the *bat*.", [:alike(:seal, :bat, :eat)]),
    ]
    :delivery => [
      line("The *trunk* picked up the *seal*, and underneath it said, “Come to the castle!”", [
        :can(:trunk, :hold), :bigger(:trunk, :seal),
      ]),
      line("Somebody clapped. Was it the *seal*, or the *pitcher*, or both?", [
        :either(:seal, :pitcher, :clap),
      ]),
    ]
    :runaway => [
      line("“Come to the castle,” it said, “and bring everybody!”"),
      line("But off rolled the *seal*, which was small enough to hide behind the *pitcher*.", [
        :bigger(:pitcher, :seal),
      ]),
    ]
    :airlift => [
      line(
        "There was no bridge, so — heave-ho! — the *crane* lifted the *pitcher* right over the water.",
        [:can(:crane, :hold), :bigger(:crane, :pitcher)],
      ),
      line("Everyone else had to wait for the ferry."),
    ]
    :ferry => [
      line("There was a ferry, but its rope had to be flown to the other side."),
      line("Of the *crane* and the *bat*, only one could fly, so that settled that.", [
        :just_one(:crane, :bat, :fly),
      ]),
    ]
    :ride => [
      line("The *trunk* was bigger, so it went in first, and the *crane* rode across on top.", [
        :bigger(:trunk, :crane),
      ]),
      line("Everyone else got rather wet."),
    ]
    :whiskers => [
      line("Soon it was much too dark to see."),
      line(
        "Luckily, the *mouse* and the *seal* had one set of whiskers between them, to feel the way.",
        [:just_one(:mouse, :seal, :whiskers)],
      ),
    ]
    :umbrella => [
      line("The *crane* held an umbrella over it.", [:can(:crane, :hold)]),
      line("But it was too late, for the *mouse* or the *pitcher* had already begun to sneeze.", [
        :either(:mouse, :pitcher, :sneeze),
      ]),
    ]
    :thunder => [
      line("BOOM! went the thunder."),
      line("And the *mouse* squealed exactly as loudly as the *seal*.", [
        :alike(:mouse, :seal, :squeal),
      ]),
    ]
    :oars => [
      line("There was no sail, so the *fan* or the *pitcher* had to take an oar and row.", [
        :either(:fan, :pitcher, :row),
      ]),
      line("It took all afternoon."),
    ]
    :socket => [
      line("The boat had one socket, and the *fan* and the *mouse* had one plug between them.", [
        :just_one(:fan, :mouse, :plug),
      ]),
      line("One click, and away they went!"),
    ]
    :gale => [
      line("There wasn’t a breath of wind."),
      line("Then the *fan* or the *trunk* blew a gale into the sail, and WHOOSH! they were off.", [
        :either(:fan, :trunk, :blow),
      ]),
    ]
    :wishes => [
      line("How very grand the *ruler* looked, and even taller than the *pitcher*!", [
        :bigger(:ruler, :pitcher),
      ]),
      line("They made a birthday wish, and knocked on wood, using the *ruler* or the *bat*.", [
        :either(:ruler, :bat, :wooden),
      ]),
    ]
    :handshake => [
      line("The *ruler* and the *fan* would have shaken hands, but only one of them had any.", [
        :just_one(:ruler, :fan, :shake_hands),
      ]),
      line("It was a little bit awkward."),
    ]
    :dance => [
      line("The band struck up a polka."),
      line("And all that evening, the *ruler* danced exactly as many dances as the *fan*.", [
        :alike(:ruler, :fan, :dance),
      ]),
    ]
    :portrait => [
      line(
        "In went the *bat*, the *pitcher*, the *trunk* and the *seal*. In went the *crane*, the *mouse*, the *fan* and the *ruler*."
      ),
      line("Is that how you remember them?"),
    ]
    :home_run => [
      line("The *pitcher* threw the very last bun.", [:can(:pitcher, :throw)]),
      line(
        "The *ruler* swung the *bat*, with a great wooden CRACK! — and that bun is up there still.",
        [:can(:ruler, :hold), :can(:bat, :wooden)],
      ),
    ]
    :seesaw => [
      line("The *ruler* was laid across the *bat*, and they made a fine wooden seesaw.", [
        :can(:ruler, :wooden), :can(:bat, :wooden),
      ]),
      line("The *mouse* and the *seal* went up and down until bedtime."),
    ]
    :cocoa => [
      line("Hot cocoa poured out of the *pitcher*, and the *ruler* drank every drop.", [
        :can(:pitcher, :pour), :can(:ruler, :drink),
      ]),
      line("And the *bat* flew loop-the-loops until bedtime.", [:can(:bat, :fly)]),
    ]
    :hiding => [
      line("They played hide-and-seek, and the *mouse* was tucked away inside the *trunk*.", [
        :can(:trunk, :hollow), :bigger(:trunk, :mouse),
      ]),
      line("For all we know, it is in there still."),
    ]
    :fountain => [
      line("Pink lemonade came pouring out of the *trunk*, like a fountain.", [
        :can(:trunk, :pour),
      ]),
      line("The *seal* was right underneath, and was sticky for a week."),
    ]
  }
}

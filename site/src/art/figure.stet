import ../rules/words { Ability, Sense }
import ./animals
import ./objects
import ./people
import ./strokes { Inked }

// Draws a sense standing on the origin and facing right, as tall as the dictionary says it is. If
// the caller mirrors it, the writing on it is drawn backwards, so that it reads the right way.
pub view Figure(sense: Sense, doing: Ability? = none, is_mirrored: Bool = false) {
  live eyes_shut = doing is some(:snore | :sneeze | :squeal)
  live is_plugged_in = doing is some(:plug)

  match sense {
    :furry_bat => <animals.FurryBat eyes_shut={@eyes_shut}/>
    :wooden_bat => <objects.WoodenBat/>
    :jug => <objects.Jug/>
    :ballplayer => <people.Ballplayer eyes_shut={@eyes_shut}/>
    :chest => <objects.Chest/>
    :elephant => <animals.Elephant eyes_shut={@eyes_shut}/>
    :tree => <objects.Tree/>
    :wax_seal => <objects.WaxSeal/>
    :sea_seal => <animals.SeaSeal eyes_shut={@eyes_shut}/>
    :bird_crane => <animals.BirdCrane eyes_shut={@eyes_shut}/>
    :tower_crane => <objects.TowerCrane/>
    :paper_crane => <objects.PaperCrane/>
    :furry_mouse => <animals.FurryMouse eyes_shut={@eyes_shut}/>
    :computer_mouse => <objects.ComputerMouse is_plugged_in={@is_plugged_in}/>
    :electric_fan => <objects.ElectricFan is_plugged_in={@is_plugged_in}/>
    :sports_fan => <people.SportsFan eyes_shut={@eyes_shut} is_mirrored={is_mirrored}/>
    :queen => <people.Queen eyes_shut={@eyes_shut}/>
    :measuring_stick => <objects.MeasuringStick/>
  }
}

// How far a figure reaches to the left and the right, for those that are lopsided or wide.
table reach(sense: Sense) -> (Int, Int) {
  :furry_bat                      => (-88, 88)
  :jug                            => (-64, 46)
  :chest                          => (-82, 82)
  :elephant                       => (-124, 154)
  :sea_seal                       => (-96, 84)
  :tower_crane                    => (-98, 166)
  :paper_crane                    => (-60, 64)
  :furry_mouse or :computer_mouse => (-68, 50)
  else                            => (-45, 45)
}

// A figure by itself, fitted to a square.
pub view Thumbnail(sense: Sense) {
  (left, right) = reach(sense)
  side = max(right - left, sense.height) + 14

  <svg
    viewBox="{(left + right - side) / 2} {(-sense.height - side) / 2} {side} {side}"
    width="100%"
    aria-hidden="true"
  >
    <Inked><Figure sense={sense}/></Inked>
  </svg>
}

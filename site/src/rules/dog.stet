// The candidates, and their platforms.
import json { Json }

pub table Dog | title: Str  | platform: Str                   | order: Str {
  collie      | "Collie"    | "A ring for every sheep."       | "concentric rings"
  old_dog     | "Old Dog"   | "Near enough is good enough."   | "huddles, with gaps"
  puppy       | "Puppy"     | "Round! And round! And round!"  | "a spiral catastrophe"
  dachshund   | "Dachshund" | "The long view, in long lines." | "very long queues"
  poodle      | "Poodle"    | "Wool is a kind of topiary."    | "an ornamental flower"
}

pub Dog is Json

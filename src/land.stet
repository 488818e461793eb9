// Tracts, their soils, and the names of places.
import json { Json }

// The name of a tract, a road, a junction or a new member. It's safe in a path, and has only one
// spelling.
pub type Name = Text where is_name(it), "must be 1 to 40 lower-case letters, digits and hyphens"

fn is_name(text: Str) -> Bool {
  1 <= text.size <= 40 and text.bytes.all(byte => byte is 'a'..='z' | '0'..='9' | '-')
}

pub type Soil = rock | gravel | sand | loam | clay | peat
pub Soil is Json

// `landing` is the junction where the tract's timber is loaded.
pub data Tract { soil: Soil, landing: Name }

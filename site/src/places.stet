// The kinds of place that an eel can be in.

// The fresh waters where a climb ends.
pub table Headwater | title: Str {
  river             | "Upper River"
  alder_mere        | "Alder Mere"
  heron_pool        | "Heron Pool"
}

pub type Region = open_sea | delta | headwater(Headwater)

// The older C module, which is in legacy/. legacy.c answers the port by calling it.
import ./limits { Limits }

// The characters that take one unit and two units. Any other is outside the basic alphabet.
pub data Repertoire { basic: List<Char>, extension: List<Char> }

pub port Legacy {
  // Classifies every character there is, so that the rest of the program needs no further calls.
  repertoire() readonly -> Repertoire

  // The old estimate by division. It's only shown for comparison.
  estimate_parts(message: [Char], limits: Limits) readonly -> Size
}

// Adds up the parts that a wording would take for all of a template's customers. A search asks that
// a thousand times, so this goes by the room that each piece takes, and builds no message.
import ./alphabet { Alphabet, Encoding }
import ./limits { Sizes }
import ./message { Message }
import ./packing { Carrier }

// How many customers there are whose details take each amount of room.
pub type Audience { pub readonly carrier: Carrier, customers: Map<Footprint, Int> }

pub fn Audience.new(carrier: Carrier) -> Audience { Audience { carrier, customers: Map() } }

// Only the message's details count.
pub fn Audience.add(edit self, message: Message) {
  details = message.pieces.filter(piece => piece.origin is :detail(_)).map(piece => piece.text)
  @customers.increment(Footprint.of(@carrier.alphabet, details))
}

// `blank` gives the wording and the codes, and has the same placeholders as the customers'
// messages.
pub fn Audience.total_parts(self, blank: Message) -> Int {
  frame = Footprint.of(@carrier.alphabet, around_details(blank))
  var total = 0
  for details, count in @customers {
    total += count
      * if frame.basic is some(basic_frame) and details.basic is some(basic_details) {
        count_parts(basic_frame, basic_details, @carrier.sizes(:basic))
      } else {
        count_parts(frame.unicode, details.unicode, @carrier.sizes(:unicode))
      }
  }

  total
}

// The text before each detail, and then the text after the last.
fn around_details(message: Message) -> List<Text> {
  var stretches = List<Text>(), stretch = ""
  for piece in message.pieces {
    if piece.origin is :detail(_) {
      stretches.push(replace(edit stretch, ""))
    } else {
      stretch.add(piece.text)
    }
  }

  stretches + [stretch]
}

// The room that some stretches of text take. `basic` is none if they force Unicode.
type Footprint { basic: Layout?, unicode: Layout }

fn Footprint.of(alphabet: Alphabet, texts: [Text]) -> Footprint {
  is_basic = texts.all(text => alphabet.encoding(text) is :basic)
  Footprint {
    basic: if is_basic { Layout.of(alphabet, :basic, texts) } else { none },
    unicode: Layout.of(alphabet, :unicode, texts),
  }
}

// A part can begin at the `first` unit of a character, but not at its `second`.
type Unit = first | second
type Layout { units: Int, stretches: List<List<Unit>> }

fn Layout.of(alphabet: Alphabet, encoding: Encoding, texts: [Text]) -> Layout {
  stretches = texts.map(text => {
    var units = List<Unit>()
    for char in text.chars {
      units.push(:first)
      if alphabet.width(encoding, char) == 2 { units.push(:second) }
    }

    units
  })

  Layout { units: stretches.sum(stretch => stretch.size), stretches }
}

// Fills each part in turn, as packing does, but jumps from one cut to the next.
fn count_parts(frame: Layout, details: Layout, sizes: Sizes) -> Int {
  require frame.stretches.size == details.stretches.size + 1

  if frame.units + details.units <= sizes.single { return 1 }

  var parts = 1, cut: Int = sizes.multi
  for index in 0..frame.stretches.size + details.stretches.size {
    stretch = if index % 2 == 0 { frame.stretches[index / 2] } else { details.stretches[index / 2] }

    // `cut` is where the part would end, counted from the start of this stretch.
    while stretch.get(cut) is some(unit) {
      parts += 1
      cut += if unit is :second { sizes.multi - 1 } else { sizes.multi }
    }

    cut -= stretch.size
  }

  parts
}

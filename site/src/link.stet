// The data in a link: a crater and its shortest win. Anyone can write one, so nothing is trusted.
import bytes { Bytes }
import codec
import crc
import ./design { Design }
import ./faults { faults_of }
import ./land { Move }
import ./made { Made, Name, is_won_in_par }

data Parcel { name: Name, design: Design, win: List<Move> }
Parcel is Bytes

// Without the checksum, a link with one wrong letter could open a different crater.
data Envelope { parcel: List<u8>, checksum: u32 }
Envelope is Bytes

pub fn pack(made: Made) -> Text {
  seal(bytes.encode(Parcel { name: made.name, design: made.design, win: made.win }))
}

fn seal(parcel: List<u8>) -> Text {
  codec.base64_url(bytes.encode(Envelope { parcel, checksum: crc.crc32(0, parcel) }))
}

// This is none unless the crater keeps every rule, and its moves win.
pub fn unpack(data: Str) -> Made? {
  claim never panics
  claim if result is some(made) {
    faults_of(made.design).is_empty()
      and is_won_in_par(made.crater())
      and made == Made { name: made.name, design: made.design, win: made.win }
  }

  sealed = try codec.from_base64_exact(data, codec.base64_url_safe)
  envelope = try bytes.try_decode<Envelope>(sealed)
  if crc.crc32(0, envelope.parcel) != envelope.checksum { return none }
  parcel = try bytes.try_decode<Parcel>(envelope.parcel)
  made = Made { name: parcel.name, design: parcel.design, win: parcel.win }
  if faults_of(made.design).is_empty() and is_won_in_par(made.crater()) { made } else { none }
}

// A fair link always opens, and gives the very name, settings and win that were sent.
pub proof fn a_link_opens_as_it_was_sent(made: Made) {
  require faults_of(made.design).is_empty() and is_won_in_par(made.crater())
  claim unpack(pack(made)) == Made { name: made.name, design: made.design, win: made.win }
}

// `id` is that of the kept crater that it replaces, if it isn't a new one.
pub data Arrival { id: Text?, made: Made }

// What opening a link leaves, given the craters that are kept already.
pub fn receive(data: Str, kept: Map<Text, Made>) -> Arrival? {
  claim never panics
  claim (result is none) == (unpack(data) is none)
  claim if (result, unpack(data)) is (some(arrival), some(sent)) {
    arrival.made.name == sent.name
      and arrival.made.design == sent.design
      and arrival.made.win.size <= sent.win.size
      and is_won_in_par(arrival.made.crater())
  }

  // It takes the place only of its twin, and changes nothing in that but the win.
  claim if result is some(arrival) {
    if arrival.id is some(id) {
      kept.get(id) is some(twin) and arrival.made == Made { ..twin, win: arrival.made.win }
    } else {
      arrival.made == unpack(data) and every _, other in kept {
        other.name != arrival.made.name or other.design != arrival.made.design
      }
    }
  }

  sent = try unpack(data)
  for id, made in kept {
    if made.name != sent.name or made.design != sent.design { continue }
    if made.win.size <= sent.win.size and is_won_in_par(made.crater()) {
      return Arrival { id, made }
    }

    return Arrival { id, made: Made { ..made, win: sent.win } }
  }

  Arrival { id: none, made: sent }
}

// The character that stands for each booth on the map.
import ./furniture { Piece }

// D is left out, since it stands for a desk.
const letters: [u8] = "abcdefghijklmnopqrstuvwxyzABCEFGHIJKLMNOPQRSTUVWXYZ"

// Returns a booth's name, if that will do as its symbol.
fn own_symbol(piece: Piece) -> u8? {
  [symbol] = piece.name.bytes else return none
  if piece.kind is :booth and (symbol.is_digit() or letters.has(symbol)) { symbol } else { none }
}

fn needs_letter(piece: Piece) -> Bool { piece.kind is :booth and own_symbol(piece) is none }

// Returns the letters that aren't any booth's name.
fn spare_letters(pieces: [Piece]) -> List<u8> {
  claim are_spare(result, pieces)

  var spare = copy letters
  for index, piece in pieces {
    invariant are_spare(spare, pieces[..index])

    if own_symbol(piece) is some(own) and spare.find(own) is some(at) { _ = spare.remove(at) }
  }

  spare
}

// The English alphabet in both cases, without D. It isn't taken from `letters`, so that the proof
// fails if one of those goes missing.
const letter_count = 2 * 26 - 1

// The last condition says that only a booth which goes by its own name can use a letter up.
spec fn are_spare(spare: [u8], pieces: [Piece]) -> Bool {
  (every letter in spare { letter.is_letter() and letter != 'D' })
    and (every later in 0..spare.size, earlier in 0..later { spare[earlier] != spare[later] })
    and (every piece in pieces, letter in spare { own_symbol(piece) != letter })
    and spare.size + pieces.count(piece => piece.kind is :booth)
      >= letter_count + pieces.count(piece => needs_letter(piece))
}

// Booths that can't go by their names take the spare letters, in the plan's order.
pub fn of_booth(pieces: [Piece], index: Size) -> Char {
  require index < pieces.size and pieces[index].kind is :booth

  claim result != 'D'

  if own_symbol(pieces[index]) is some(own) { return Char(own) }
  earlier = pieces[..index].count(piece => needs_letter(piece))
  Char(spare_letters(pieces).get(earlier) else '?')
}

// With up to 50 booths, no two have the same symbol.
pub proof fn booths_are_told_apart(pieces: [Piece], first: Size, second: Size) {
  require pieces.count(piece => piece.kind is :booth) <= 50
  require first < second < pieces.size and pieces[first].name != pieces[second].name
  require pieces[first].kind is :booth and pieces[second].kind is :booth

  claim of_booth(pieces, first) != of_booth(pieces, second)
}

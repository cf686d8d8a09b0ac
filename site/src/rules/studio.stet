// All that the page keeps: the pieces that haven't been fired, the load, and the past firings.
import json { Json }
import time { Date }
import unicode
import ./kiln { Kiln }
import ./load { Load }
import ./loading
import ./packing
import ./piece { Cone, Piece, longest_waiting_first }
import ./plan { Pot }
import ./shares { Cents, Share }
import ./shelving
import ./units { Units }

pub type Currency = usd | cad | aud | eur | gbp

pub type Firing {
  pub readonly day: Date,
  pub readonly cone: Cone,
  pub readonly cost: Cents,
  pub readonly shares: List<Share>,
}
  claim every share in @shares { share.space > 0 and 0 <= share.cents <= @cost }
  claim @shares.sum(share => share.cents) == @cost

pub Firing is Json

// A change was worked out from a studio that has since been changed, as another tab can do.
pub data Outdated {}

// `pieces` has those in the kiln too, so no change to the load can lose one.
pub type Studio {
  pub readonly pieces: List<Piece>,
  pub readonly load: Load,
  pub cost: Cents,
  next_id: Int where 1 <= it <= 1_000_000_000 = 1,
  pub readonly firings: List<Firing> = [],
  pub units: Units = :centimeters,
  pub currency: Currency = :usd,
  pub is_example: Bool = false,
}
  // Each piece has an id of its own, and a piece in the kiln is the same as its entry in `pieces`.
  claim have_own_ids(@pieces)
  claim every piece in @pieces { piece.id < @next_id }
  // allow(slow-guard): a kiln holds a few dozen pieces.
  claim every pot in @load.plan.pots { @pieces.has(pot.piece) }

pub Studio is Json

fn have_own_ids(pieces: [Piece]) -> Bool {
  every later in 0..pieces.size {
    every earlier in 0..later { pieces[earlier].id != pieces[later].id }
  }
}

pub fn Studio.new(take pieces: List<Piece>, take load: Load, cost: Cents, next_id: Int) -> Studio {
  require have_own_ids(pieces) and pieces.all(piece => piece.id < next_id)
  require load.plan.pots.all(pot => pieces.has(pot.piece))

  Studio { pieces, load, cost, next_id }
}

// Reads what was saved, which may have been damaged or edited by hand since. Decoding tests the
// claims of the studio and of its firings.
pub fn read(text: Str) -> Studio? { json.try_decode<Studio>(text) }

pub fn Studio.piece(self, id: Int) -> Piece? { @pieces.first_where(piece => piece.id == id) }

// The pieces that are waiting, with the longest wait first.
pub fn Studio.cart(self) -> List<Piece> {
  longest_waiting_first(@pieces.filter(piece => @load.plan.pot(piece.id) is none))
}

pub fn Studio.members(self) -> List<Text> {
  var names = shares.owners_of(@pieces)
  for firing in @firings {
    for share in firing.shares {
      if not names.has(share.owner) { names.push(share.owner) }
    }
  }

  names
}

pub fn Studio.shares(self) -> List<Share> {
  claim @load.plan.pots.is_empty() or result.sum(share => share.cents) == @cost
  claim shares.is_fair(result, @cost, @load.plan.pots.map(pot => pot.piece))
  claim shares.rises_with_space(result)

  // The order decides who gets a spare cent, so it mustn't depend on which piece was last moved.
  shares.divide(@cost, longest_waiting_first(@load.plan.pots.map(pot => pot.piece)))
}

// Takes the load, unless it has a piece that has been corrected, deleted or fired since.
pub fn Studio.set_load(edit self, take load: Load) {
  claim succeeds == every pot in load.plan.pots { (old @pieces).has(pot.piece) }
  claim identical(self, if succeeds { Studio { ..old self, load } } else { old self })

  if not load.plan.pots.all(pot => @pieces.has(pot.piece)) { fail Outdated {} }
  @load = load
}

pub fn Studio.take_out(edit self, id: Int) { @load = loading.take_out(@load, id) }

pub fn Studio.set_kiln(edit self, kiln: Kiln) { @load = shelving.with_kiln(@load, kiln) }

pub fn Studio.pack(edit self, today: Date) { @load = packing.pack(@load, @pieces, today) }

// Adds this many like pieces, and gives each an id of its own. "ann " is billed with "Ann".
pub fn Studio.add(edit self, piece: Piece, count: Int) {
  owner = known_spelling(piece.owner, @members())
  for number in 1..=count {
    name = if count == 1 { "{piece.name}" } else { "{piece.name} {number}" }
    @next_id += 1
    @pieces.push(Piece { ..piece, id: @next_id - 1, name, owner })
  }
}

fn known_spelling(typed: Str, names: [Text]) -> Text {
  names.first_where(name => unicode.name_key(name) == unicode.name_key(typed)) else "{typed}"
}

// A piece that's in the kiln stays there if it still fits, and otherwise goes back to the cart.
pub fn Studio.correct(edit self, piece: Piece) {
  index = @pieces.find_where(other => other.id == piece.id) else return
  others = @pieces.filter(other => other.id != piece.id)
  corrected = Piece { ..piece, owner: known_spelling(piece.owner, shares.owners_of(others)) }
  @pieces[index] = corrected
  pot = @load.plan.pot(piece.id) else return
  @load = loading.place_near(@load, Pot { ..pot, piece: corrected }) catch _ {
    loading.take_out(@load, piece.id)
  }
}

pub fn Studio.delete(edit self, id: Int) {
  @load = loading.take_out(@load, id)
  @pieces.retain(piece => piece.id != id)
}

// Records the shares, and clears the fired pieces away. The shelves stay in for the next load.
pub fn Studio.fire(edit self, today: Date) {
  fired = @load.plan.pots.map(pot => pot.piece.id)
  if fired.is_empty() { return }

  @firings.push(Firing { day: today, cone: @load.plan.cone, cost: @cost, shares: @shares() })
  @load = shelving.emptied(@load, @load.plan.cone)
  @pieces.retain(piece => not fired.has(piece.id))
}

// Forgets every piece and past firing, and keeps the kiln with its lowest shelf in place.
pub fn Studio.clear(edit self) {
  bare = shelving.emptied(@load, @load.plan.cone)
  lowest = bare.plan.shelves[..min(1, bare.plan.shelves.size)]
  @load = shelving.with_shelves(bare, lowest) catch _ { bare }
  (@pieces, @firings, @is_example) = ([], [], false)
}

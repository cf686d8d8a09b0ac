// All that the page keeps: the pieces with a firing to come, the load, and the past firings.
// This file has the studio's own rules, and the changes to its pieces and its load. The rest is in
// studio/.
import json { Json }
import time { Date }
import ./changes { is_same_firing }
import ./kiln { Kiln }
import ./load { Load }
import ./loading
import ./members { Winners, after_correcting, has_one_spelling, is_respelling, is_same_member }
import ./packing
import ./piece { Cone, Kind, Piece, longest_waiting_first }
import ./plan { Plan, Pot }
import ./shares { Bill, Cents, Share }
import ./shelving
import ./suggestions
import ./units { Units }

part studio/firings, studio/kinds, studio/saves

// A change was worked out from a studio that has since been changed, as another tab can do.
pub data Outdated {}

// Too few ids are left for the pieces that were to be added.
pub data OutOfIds {}

// `pieces` has those in the kiln or out for glazing too, so no move between places can lose one.
pub type Studio {
  pub readonly pieces: List<Piece>,
  pub readonly load: Load,
  // The cost of firing this load.
  pub readonly cost: Cents,
  // Only the code in studio/saves.stet touches these two. Ask `Studio.cone_of` or `Studio.cost_of`.
  other_cone: Cone = :cone_04,
  other_cost: Cents? = none,
  // The least that a member pays for a firing of either kind.
  pub readonly minimum: Cents = 0,
  next_id: Int where 1 <= it <= 1_000_000_000 = 1,
  pub readonly firings: List<Firing> = [],
  pub units: Units = :centimeters,
  pub readonly currency: Currency = :usd,
  pub is_example: Bool = false,
}
  // Each piece has an id of its own, and a piece in the kiln is the same as its entry in `pieces`.
  claim have_own_ids(@pieces)
  claim every piece in @pieces { piece.id < @next_id }
  // allow(slow-guard): a kiln holds a few dozen pieces.
  claim every pot in @load.plan.pots { @pieces.has(pot.piece) }
  // A past firing is never rewritten, and nor is the currency that it's shown in.
  claim every method except [clear, set_currency] { (old @firings).is_prefix_of(@firings) }
  claim every method except [clear] {
    (old @firings).size <= @firings.size and every i, was in old @firings {
      @firings[i] == Firing { ..was, currency: @firings[i].currency }
        and (@firings[i].currency else @currency) == (was.currency else old @currency)
    }
  }
  // Only the studio's settings change its kiln and stock.
  claim every method except [set_kiln] { identical(@load.plan.kiln, (old @load).plan.kiln) }
  // The kind, and each kind's cone and cost, stay as they are until they're chosen afresh.
  claim every method except [set_kind] { @load.plan.kind == (old @load).plan.kind }
  claim every method except [set_kind, set_cone] {
    @load.plan.cone == (old @load).plan.cone and @other_cone == old @other_cone
  }
  claim every method except [set_kind, set_cost] {
    @cost == old @cost and @other_cost == old @other_cost
  }
  claim every method except [set_minimum] { @minimum == old @minimum }
  // Nothing else loses or copies a piece, and `fire` says which ones it clears away.
  claim every method except [add, delete, fire, clear] {
    @pieces.size == (old @pieces).size and every i, was in old @pieces { @pieces[i].id == was.id }
  }
  // No member comes to be spelled in two ways, and so billed as two. `new` and `read` both start
  // with one spelling each.
  claim every method {
    if has_one_spelling(old @pieces) { has_one_spelling(@pieces) }
  }

fn have_own_ids(pieces: [Piece]) -> Bool {
  every later in 0..pieces.size {
    every earlier in 0..later { pieces[earlier].id != pieces[later].id }
  }
}

pub fn Studio.new(take pieces: List<Piece>, take load: Load, cost: Cents, next_id: Int) -> Studio {
  require have_own_ids(pieces) and pieces.all(piece => piece.id < next_id)
  require load.plan.pots.all(pot => pieces.has(pot.piece))
  claim has_one_spelling(result.pieces)

  with_one_spelling(Studio { pieces, load, cost, next_id })
}

pub fn Studio.piece(self, id: Int) -> Piece? { @pieces.first_where(piece => piece.id == id) }

// The pieces that are waiting, with the longest wait first.
pub fn Studio.cart(self) -> List<Piece> {
  claim is_permutation(
    result,
    @pieces.filter(piece => piece.stage != :out and not is_loaded(self, piece)),
  )
  claim every i in 1..result.size {
    result[i - 1].arrived.day_number() <= result[i].arrived.day_number()
  }

  longest_waiting_first(
    @pieces.filter(piece => piece.stage != :out and @load.plan.pot(piece.id) is none)
  )
}

// The pieces that are out for glazing, with the earliest bisque first.
pub fn Studio.out(self) -> List<Piece> {
  claim is_permutation(result, @pieces.filter(piece => piece.stage == :out))

  longest_waiting_first(@pieces.filter(piece => piece.stage == :out))
}

// Each piece is in just one place, and is there once: the cart, the kiln, or out for glazing.
pub proof fn is_in_one_place(studio: Studio, piece: Piece) {
  require studio.pieces.has(piece)

  spec in_kiln = studio.load.plan.pots.count(pot => pot.piece == piece)
  claim studio.cart().count_of(piece) + in_kiln + studio.out().count_of(piece) == 1

  prove studio.pieces.count_of(piece) == 1
  prove in_kiln == if is_loaded(studio, piece) { 1 } else { 0 }
  prove studio.out().count_of(piece) == if piece.stage == :out { 1 } else { 0 }
  prove studio.cart().count_of(piece)
    == if piece.stage != :out and not is_loaded(studio, piece) { 1 } else { 0 }
}

// Raw clay is never in a glaze firing, and nothing is bisqued twice or fired before it's glazed.
pub proof fn nothing_is_misfired(studio: Studio) {
  spec plan = studio.load.plan
  claim every pot in plan.pots { pot.piece.stage != :out and pot.piece.cone == plan.cone }
  claim every pot in plan.pots { (pot.piece.stage is :raw(_)) == (plan.kind == :bisque) }
}

spec fn is_loaded(studio: Studio, piece: Piece) -> Bool {
  any pot in studio.load.plan.pots { pot.piece == piece }
}

pub fn Studio.members(self) -> List<Text> {
  members.known_names(@pieces, @firings.flat_map(firing => firing.shares.map(share => share.owner)))
}

// Takes the load, unless it has a piece that has been corrected, deleted or fired since.
pub fn Studio.set_load(edit self, take load: Load) {
  proved require is_same_firing(@load.plan, load.plan)
  claim succeeds == every pot in load.plan.pots { (old @pieces).has(pot.piece) }
  claim identical(self, if succeeds { Studio { ..old self, load } } else { old self })

  if not load.plan.pots.all(pot => @pieces.has(pot.piece)) { fail Outdated {} }
  @load = load
}

pub fn Studio.take_out(edit self, id: Int) {
  claim identical(self, Studio { ..old self, load: @load })
  claim @load.plan.pots == (old @load).plan.pots.filter(pot => pot.piece.id != id)

  @load = loading.take_out(@load, id)
}

pub fn Studio.set_kiln(edit self, kiln: Kiln) {
  claim identical(self, Studio { ..old self, load: @load })
  claim identical(@load.plan.kiln, kiln) and @load.plan.cone == (old @load).plan.cone

  @load = shelving.with_kiln(@load, kiln)
}

pub fn Studio.pack(edit self, today: Date) {
  claim identical(self, Studio { ..old self, load: @load })
  claim suggestions.suggest(@load, @cart()).is_empty()

  @load = packing.pack(@load, @pieces, today)
}

// Adds this many like pieces, and gives each an id of its own. "ann " is billed with "Ann".
pub fn Studio.add(edit self, piece: Piece, count: Int) {
  claim never panics
  claim identical(self, Studio { ..old self, pieces: @pieces, next_id: @next_id })
  claim fails == (old @next_id + count > 1_000_000_000)
  claim if fails { identical(self, old self) }
  claim (old @pieces).is_prefix_of(@pieces)
  claim if succeeds { @pieces.size == (old @pieces).size + max(0, count) }
  claim every added in @pieces[(old @pieces).size..] {
    added == Piece { ..piece, id: added.id, name: added.name, owner: added.owner }
      and is_same_member(added.owner, piece.owner)
  }

  if count > 1_000_000_000 - @next_id { fail OutOfIds {} }

  owner = members.known_spelling(piece.owner, @members())
  prove if has_one_spelling(@pieces) {
    every other in @pieces {
      other.owner == owner or not is_same_member(other.owner, owner)
    }
  }

  for number in 1..=count {
    name = if count == 1 { "{piece.name}" } else { "{piece.name} {number}" }
    @next_id += 1
    @pieces.push(Piece { ..piece, id: @next_id - 1, name, owner })
  }
}

// A piece that's in the kiln stays there if it still fits, and otherwise goes back to the cart. A
// new spelling of its own owner goes to all of that member's pieces.
pub fn Studio.correct(edit self, piece: Piece) {
  claim identical(self, Studio { ..old self, pieces: @pieces, load: @load })
  claim @pieces.size == (old @pieces).size
  claim every i, before in old @pieces {
    if before.id == piece.id {
      @pieces[i] == Piece { ..piece, owner: @pieces[i].owner }
        and is_same_member(@pieces[i].owner, piece.owner)
    } else {
      @pieces[i] == after_correcting(old @pieces, piece, before)
    }
  }

  // A correction to a member's spelling is never ignored, on any piece of theirs.
  claim if is_respelling(old @pieces, piece) {
    every other in @pieces {
      other.owner == piece.owner or not is_same_member(other.owner, piece.owner)
    }
  }

  // No other piece comes, goes or moves, and one that was on the cart stays there.
  spec plan = (old @load).plan
  spec pots =
    plan.pots.map(pot => Pot { ..pot, piece: after_correcting(old @pieces, piece, pot.piece) })
  claim @load.plan.pots.filter(pot => pot.piece.id != piece.id)
    == pots.filter(pot => pot.piece.id != piece.id)

  // Nothing moves at all, not even a post, if it's on the cart or only its owner is respelled.
  spec is_only_respelled = is_respelling(old @pieces, piece)
    and any was in old @pieces { piece == Piece { ..was, owner: piece.owner } }
  claim if plan.pot(piece.id) is none or is_only_respelled { @load.plan == Plan { ..plan, pots } }

  index = @pieces.find_where(other => other.id == piece.id) else return
  if members.respells_owner(@pieces[index], piece) {
    prove is_respelling(@pieces, piece)
    @respell(members.only_winner(piece))
    prove every i, pot in @load.plan.pots { pot == pots[i] }
    prove @load.plan.pots == pots
    if @pieces[index] != piece { @replace_piece(index, piece) }
  } else {
    prove not is_respelling(@pieces, piece)
    prove every i, pot in plan.pots { pot == pots[i] }
    prove plan.pots == pots
    owner = members.known_spelling(piece.owner, @members())
    @replace_piece(index, Piece { ..piece, owner })
  }
}

fn Studio.respell(edit self, winners: Winners) {
  proved require every key, winner in winners { members.member_key(winner.owner) == key }

  @pieces = @pieces.map(piece => members.respelled(piece, winners))
  @load.respell(winners)
}

// The piece keeps its id, and mustn't bring in a second spelling of a member's name.
fn Studio.replace_piece(edit self, index: Size, piece: Piece) {
  proved require index < @pieces.size and @pieces[index].id == piece.id
  proved require if has_one_spelling(@pieces) {
    every other in @pieces {
      other.id == piece.id
        or other.owner == piece.owner
        or not is_same_member(other.owner, piece.owner)
    }
  }

  claim @pieces.size == (old @pieces).size
  claim every i, before in old @pieces {
    @pieces[i] == if i == index { piece } else { before }
  }

  claim @load.plan.pots.filter(pot => pot.piece.id != piece.id)
    == (old @load).plan.pots.filter(pot => pot.piece.id != piece.id)
  claim if (old @load).plan.pot(piece.id) is none { identical(@load, old @load) }

  @pieces[index] = piece
  pot = @load.plan.pot(piece.id) else return
  @load = loading.place_near(@load, Pot { ..pot, piece }) catch _ {
    loading.take_out(@load, piece.id)
  }
}

// A number isn't enough to say which piece is meant, since Undo or a restore can give it to
// another.
pub fn Studio.delete(edit self, seen: Piece) {
  // No piece is lost but one that's just as it was seen.
  claim every was in old @pieces { was == seen or @pieces.has(was) }
  claim succeeds == (old @pieces).has(seen)
  claim if fails { identical(self, old self) }
  claim identical(self, Studio { ..old self, pieces: @pieces, load: @load })
  claim if succeeds {
    @pieces == (old @pieces).filter(piece => piece.id != seen.id)
      and @load.plan.pots == (old @load).plan.pots.filter(pot => pot.piece.id != seen.id)
  }

  if not @pieces.has(seen) { fail Outdated {} }
  @load = loading.take_out(@load, seen.id)
  @pieces.retain(piece => piece.id != seen.id)
}

// Forgets every piece and past firing, and keeps the kiln with its lowest shelf in place.
pub fn Studio.clear(edit self) {
  claim @pieces.is_empty() and @firings.is_empty() and not @is_example

  bare = shelving.emptied(@load, @load.plan.kind, @load.plan.cone)
  lowest = bare.plan.shelves[..min(1, bare.plan.shelves.size)]
  @load = shelving.with_shelves(bare, lowest) catch _ { bare }
  (@pieces, @firings, @is_example) = ([], [], false)
}

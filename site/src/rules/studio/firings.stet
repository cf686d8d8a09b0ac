// The bill for the load, and what happens once it's fired: its record, and the pieces that go out
// for glazing.
part of studio

pub type Currency = usd | cad | aud | eur | gbp

pub fn Currency.code(self) -> Text { @name.upper_ascii() }

pub type Firing {
  pub readonly day: Date,
  // A firing in an older save has no kind.
  pub readonly kind: Kind?,
  pub readonly cone: Cone,
  pub readonly cost: Cents,
  // Ask `Studio.currency_of`, since saves.stet alone knows what none means here.
  currency: Currency?,
  pub readonly shares: List<Share>,
}
  claim every share in @shares { share.space > 0 and 0 <= share.cents <= @cost }
  claim @shares.sum(share => share.cents) == @cost

pub Firing is Json

pub fn Studio.bill(self) -> Bill {
  // The shares add up to the cost, to the cent, and are for just the pieces in the kiln.
  claim shares.accounts_for(result.shares, @cost, @load.plan.pots.map(pot => pot.piece))
  claim shares.is_fair(result, @cost, @minimum)
  claim shares.rises_with_space(result.shares)

  // No two shares are one member's, so nobody pays two minimums.
  claim if has_one_spelling(@pieces) {
    every later in 0..result.shares.size {
      every earlier in 0..later {
        not is_same_member(result.shares[earlier].owner, result.shares[later].owner)
      }
    }
  }

  // The order decides who gets a spare cent, so it mustn't depend on which piece was last moved.
  loaded = longest_waiting_first(@load.plan.pots.map(pot => pot.piece))
  bill = shares.divide(@cost, @minimum, loaded)
  prove every share in bill.shares { loaded.any(piece => piece.owner == share.owner) }
  prove every piece in loaded { @pieces.has(piece) }
  prove every share in bill.shares { @pieces.any(piece => piece.owner == share.owner) }
  bill
}

// No past firing changes, and no piece moves.
pub fn Studio.set_minimum(edit self, minimum: Cents) {
  claim identical(self, Studio { ..old self, minimum })

  @minimum = minimum
}

// This is for the firings to come. Each past one keeps its own.
pub fn Studio.set_currency(edit self, currency: Currency) {
  claim identical(self, Studio { ..old self, firings: @firings, currency })
  claim @firings.size == (old @firings).size

  store_currency(edit self, currency)
}

spec fn is_kept(studio: Studio, piece: Piece) -> Bool {
  not is_loaded(studio, piece) or piece.stage is :raw(some(_))
}

spec fn after_firing(studio: Studio, piece: Piece, today: Date) -> Piece {
  if is_loaded(studio, piece) and piece.stage is :raw(some(cone)) {
    Piece { ..piece, stage: :out, cone, arrived: today }
  } else {
    piece
  }
}

// Records the shares, sends bisqued pieces out for glazing, and clears the other fired pieces away.
// The shelves stay in for the next load.
pub fn Studio.fire(edit self, today: Date) {
  spec plan = (old @load).plan
  claim if plan.pots.is_empty() { identical(self, old self) }
  claim identical(self, Studio { ..old self, pieces: @pieces, load: @load, firings: @firings })

  // The record is of the very bill that was shown.
  claim if not plan.pots.is_empty() {
    @firings.size == (old @firings).size + 1
      and @firings.last() is some(firing)
      and (firing.day, firing.cone, firing.cost) == (today, plan.cone, @cost)
      and firing.kind == plan.kind
      and firing.currency == @currency
      and firing.shares == (old self).bill().shares
  }

  // What was billed is gone or out, so it can't be billed again, and the rest is as it was.
  claim @load.plan.pots.is_empty()
  claim @pieces == (old @pieces)
    .filter(piece => is_kept(old self, piece))
    .map(piece => after_firing(old self, piece, today))

  // A piece that still has a glaze firing to come is never cleared away.
  claim every was in old @pieces {
    if was.stage is :raw(some(_)) | :out {
      any piece in @pieces { piece.id == was.id }
    }
  }

  fired = @load.plan.pots.map(pot => pot.piece.id)
  if fired.is_empty() { return }

  // Ids are unique, so going by id clears away just the pieces that are in the kiln.
  prove every piece in @pieces { fired.has(piece.id) == is_loaded(self, piece) }
  @firings.push(Firing {
    day: today,
    kind: @load.plan.kind,
    cone: @load.plan.cone,
    cost: @cost,
    currency: @currency,
    shares: @bill().shares,
  })

  @load = shelving.emptied(@load, @load.plan.kind, @load.plan.cone)
  @pieces.retain(piece => not fired.has(piece.id) or piece.goes_out())
  @pieces = @pieces.map(piece => if fired.has(piece.id) { piece.bisqued(today) } else { piece })
}

// Puts these pieces on the cart for their glaze firing. It's refused, whole, unless each is still
// out just as it was seen.
pub fn Studio.mark_glazed(edit self, seen: [Piece], today: Date) {
  claim succeeds == every piece in seen { piece.stage == :out and (old @pieces).has(piece) }
  claim identical(self, if succeeds { Studio { ..old self, pieces: @pieces } } else { old self })
  claim if succeeds {
    every i, was in old @pieces {
      @pieces[i]
        == if seen.has(was) { Piece { ..was, stage: :glazed, arrived: today } } else { was }
    }
  }

  if not seen.all(piece => piece.stage == :out and @pieces.has(piece)) { fail Outdated {} }
  @pieces = @pieces.map(piece => {
    if seen.has(piece) { Piece { ..piece, stage: :glazed, arrived: today } } else { piece }
  })
}

// Reads a save or a backup, and hides the shape of its text from the rest of the studio's code.
//
// A studio is saved field by field, so its fields have the shape that saves have always had. Most
// of what an older save lacks just takes its field's default. The rest is dealt with below `read`.
part of studio

pub Studio is Json

// Reads what was saved, which may have been damaged or edited by hand since. Decoding tests the
// claims of the studio and of its firings.
pub fn read(text: Str) -> Studio? {
  claim if result is some(studio) { has_one_spelling(studio.pieces) }

  with_one_spelling(try json.try_decode<Studio>(text))
}

// Whatever is saved can be read at the next visit, and only a second spelling is changed.
pub proof fn reads_back(studio: Studio) {
  claim read(json.encode(studio)) == with_one_spelling(studio)
  claim if has_one_spelling(studio.pieces) { read(json.encode(studio)) == studio }
}

// Only the spelling of owners changes, so no piece moves and no past firing is touched.
fn with_one_spelling(take studio: Studio) -> Studio {
  spec before = old studio
  claim has_one_spelling(result.pieces)
  claim if has_one_spelling(before.pieces) { result == before }
  claim identical(result, Studio { ..before, pieces: result.pieces, load: result.load })
  claim members.took_first_spellings(before.pieces, result.pieces)

  spec pots = result.load.plan.pots
  claim identical(result.load.plan, Plan { ..before.load.plan, pots })
  claim pots.size == before.load.plan.pots.size and every i, was in before.load.plan.pots {
    pots[i] == Pot { ..was, piece: Piece { ..was.piece, owner: pots[i].piece.owner } }
  }

  studio.respell(members.first_of_each_member(studio.pieces))
  studio
}

// Saves began with one kind of firing, whose cone is in the load's plan and whose cost is `cost`.
// Those still belong to the load's kind, and `other_cone` and `other_cost` belong to the other.
fn by_kind<T>(studio: Studio, take of_load: T, take other: T) -> ByKind<T> {
  match studio.load.plan.kind {
    :bisque => ByKind { bisque: of_load, glaze: other }
    :glaze => ByKind { bisque: other, glaze: of_load }
  }
}

fn other_kind(studio: Studio) -> Kind {
  if studio.load.plan.kind == :bisque { :glaze } else { :bisque }
}

fn stored_cones(studio: Studio) -> ByKind<Cone> {
  by_kind(studio, studio.load.plan.cone, studio.other_cone)
}

fn store_cones(edit studio: Studio, cones: ByKind<Cone>) {
  proved require studio.load.plan.cone == cones.of(studio.load.plan.kind)

  studio.other_cone = cones.of(other_kind(studio))
}

// A new studio, or a save from before there were kinds, has one cost for both.
fn stored_costs(studio: Studio) -> ByKind<Cents> {
  by_kind(studio, studio.cost, studio.other_cost else studio.cost)
}

fn store_costs(edit studio: Studio, costs: ByKind<Cents>) {
  studio.cost = costs.of(studio.load.plan.kind)
  studio.other_cost = costs.of(other_kind(studio))
}

// A firing in an older save has no currency of its own, and is in the studio's.
pub fn Studio.currency_of(self, firing: Firing) -> Currency { firing.currency else @currency }

// Such a firing has to be given that currency before the studio's changes.
fn store_currency(edit studio: Studio, currency: Currency) {
  studio.firings =
    studio.firings.map(firing => Firing { ..firing, currency: studio.currency_of(firing) })
  studio.currency = currency
}

// The kind of firing, and the cone and cost that each kind remembers.
part of studio

data ByKind<T> { bisque: T, glaze: T }

fn ByKind.of<T>(self, kind: Kind) -> edit T {
  match kind {
    :bisque => @bisque
    :glaze => @glaze
  }
}

pub fn Studio.cone_of(self, kind: Kind) -> Cone { stored_cones(self).of(kind) }
pub fn Studio.cost_of(self, kind: Kind) -> Cents { stored_costs(self).of(kind) }

pub fn Studio.set_kind(edit self, kind: Kind) {
  claim @load.plan.kind == kind and @pieces == old @pieces
  claim every asked: Kind {
    @cone_of(asked) == (old self).cone_of(asked) and @cost_of(asked) == (old self).cost_of(asked)
  }

  claim if kind == (old @load).plan.kind {
    identical(self, old self)
  } else {
    @load.plan.pots.is_empty()
  }

  if kind == @load.plan.kind { return }

  (cones, costs) = (stored_cones(self), stored_costs(self))
  set_firing(edit self, kind, cones)
  store_costs(edit self, costs)
}

// This and `set_cost` name the kind that was meant, since another tab may have chosen the other.
pub fn Studio.set_cone(edit self, kind: Kind, cone: Cone) {
  claim identical(self, Studio { ..old self, load: @load, other_cone: @other_cone })
  claim every asked: Kind {
    @cone_of(asked) == if asked == kind { cone } else { (old self).cone_of(asked) }
  }

  claim if @load.plan.cone == (old @load).plan.cone {
    identical(@load, old @load)
  } else {
    @load.plan.pots.is_empty()
  }

  var cones = stored_cones(self)
  cones.of(kind) = cone
  set_firing(edit self, @load.plan.kind, cones)
}

// One firing has one kind and one cone, so changing either empties the kiln.
fn set_firing(edit studio: Studio, kind: Kind, cones: ByKind<Cone>) {
  if kind != studio.load.plan.kind or cones.of(kind) != studio.load.plan.cone {
    studio.load = shelving.emptied(studio.load, kind, cones.of(kind))
  }

  store_cones(edit studio, cones)
}

pub fn Studio.set_cost(edit self, kind: Kind, cost: Cents) {
  claim identical(self, Studio { ..old self, cost: @cost, other_cost: @other_cost })
  claim every asked: Kind {
    @cost_of(asked) == if asked == kind { cost } else { (old self).cost_of(asked) }
  }

  // Entering the firing's cost again is no change, and so no step to undo.
  if kind == @load.plan.kind and cost == @cost { return }

  var costs = stored_costs(self)
  costs.of(kind) = cost
  store_costs(edit self, costs)
}

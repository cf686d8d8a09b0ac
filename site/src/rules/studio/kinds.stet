// The kind of firing, and the cone and cost that each kind remembers.
part of studio

pub fn Studio.cone_of(self, kind: Kind) -> Cone {
  if kind == @load.plan.kind { @load.plan.cone } else { @other_cone }
}

pub fn Studio.cost_of(self, kind: Kind) -> Cents {
  if kind == @load.plan.kind { @cost } else { @other_cost else @cost }
}

// One firing has one kind and one cone, so changing either empties the kiln.
pub fn Studio.set_kind(edit self, kind: Kind) {
  claim @load.plan.kind == kind and @pieces == old @pieces
  claim every asked: Kind {
    @cone_of(asked) == (old self).cone_of(asked) and @cost_of(asked) == (old self).cost_of(asked)
  }

  claim if kind == (old @load).plan.kind {
    identical(self, old self)
  } else {
    @load.plan.pots.is_empty()
  }

  if kind == @load.plan.kind { return }

  (cone, cost) = (@cone_of(kind), @cost_of(kind))
  (@other_cone, @other_cost) = (@load.plan.cone, @cost)
  @cost = cost
  @load = shelving.emptied(@load, kind, cone)
}

// This and `set_cost` name the kind that was meant, since another tab may have chosen the other.
pub fn Studio.set_cone(edit self, kind: Kind, cone: Cone) {
  claim identical(self, Studio { ..old self, load: @load, other_cone: @other_cone })
  claim every asked: Kind {
    @cone_of(asked) == if asked == kind { cone } else { (old self).cone_of(asked) }
  }

  claim if @load.plan.cone == (old @load).plan.cone {
    identical(@load, old @load)
  } else {
    @load.plan.pots.is_empty()
  }

  if kind != @load.plan.kind {
    @other_cone = cone
  } else if cone != @load.plan.cone {
    @load = shelving.emptied(@load, kind, cone)
  }
}

pub fn Studio.set_cost(edit self, kind: Kind, cost: Cents) {
  claim identical(self, Studio { ..old self, cost: @cost, other_cost: @other_cost })
  claim every asked: Kind {
    @cost_of(asked) == if asked == kind { cost } else { (old self).cost_of(asked) }
  }

  if kind != @load.plan.kind {
    @other_cost = cost
  } else if cost != @cost {
    @other_cost = @other_cost else @cost
    @cost = cost
  }
}

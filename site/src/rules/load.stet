// A plan that's safe to fire. The page only ever keeps, draws, prints or bills a Load, and only the
// functions in this file can make or change one.
import ./faults
import ./kiln { Kiln }
import ./members { Winners }
import ./piece { Cone, Kind }
import ./plan { Plan, Pot }
import ./safety

pub type Load { pub readonly plan: Plan }
  claim safety.is_safe(@plan)

pub fn Load.empty(take kiln: Kiln, kind: Kind, cone: Cone) -> Load {
  Load { plan: Plan { kiln, kind, cone } }
}

pub fn Load.checked(take plan: Plan) -> Load {
  claim succeeds == safety.is_safe(plan)
  claim if succeeds { identical(result.plan, plan) }

  if faults.in_plan(plan) is some(fault) { fail fault }
  Load { plan }
}

// Adds a pot without moving anything else, if there's room for it.
pub fn Load.add(edit self, pot: Pot) -> Bool {
  spec before = old @plan
  claim result
    == (safety.belongs(before, pot)
      and every other in before.pots { safety.are_apart(before, pot, other) })
  claim @plan.pots == if result { before.pots + [pot] } else { before.pots }
  claim identical(@plan, Plan { ..before, pots: @plan.pots })

  if faults.in_pot(@plan, pot, @plan.pots) is not none { return false }
  @plan.pots.push(pot)
  true
}

// Takes a piece out, and leaves the posts as they are. That can never be refused.
pub fn Load.remove(edit self, id: Int) {
  claim @plan.pots == (old @plan).pots.filter(pot => pot.piece.id != id)
  claim identical(@plan, Plan { ..old @plan, pots: @plan.pots })

  @plan.pots.retain(pot => pot.piece.id != id)
}

// Respells the pieces' owners, and moves nothing.
pub fn Load.respell(edit self, winners: Winners) {
  @plan.pots = @plan.pots.map(pot => Pot { ..pot, piece: members.respelled(pot.piece, winners) })
}

// A load is saved as its plan, and is checked again when it's read.
pub Load is StandIn {
  fn stand_in(self) -> Plan { @plan }

  fn from_stand_in(take plan: Plan) -> Load? {
    Load.checked(plan) catch _ { none }
  }
}

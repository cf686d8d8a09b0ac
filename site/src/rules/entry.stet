// A piece as it's typed into the form, and the checks that turn it into a Piece.
import time { Date }
import unicode
import ./form_input { Mistake, read_count, read_length }
import ./members { member_key }
import ./piece { Cone, Form, Kind, Piece }
import ./units { Units }

const most_alike = 50

pub data Entry {
  name: Text = "",
  owner: Text = "",
  form: Form = :mug,
  width: Text = "",
  depth: Text = "",
  height: Text = "",
  // The sizes stay in the units that they were typed in, even if the studio changes its own.
  units: Units,
  // A piece that's out for glazing stays out, and its kind is that of the firing to come.
  is_out: Bool = false,
  kind: Kind,
  cone: Cone,
  // This is only saved if the kind is a bisque.
  glaze_cone: Cone?,
  arrived: Date?,
  count: Text = "1",
}

pub fn of(piece: Piece, units: Units) -> Entry {
  Entry {
    name: piece.name,
    owner: piece.owner,
    form: piece.form,
    width: units.number(piece.width),
    depth: units.number(piece.depth),
    height: units.number(piece.height),
    units,
    is_out: piece.stage == :out,
    kind: piece.kind() else :glaze,
    cone: piece.cone,
    glaze_cone: piece.glaze_cone(),
    arrived: piece.arrived,
  }
}

// `usual` is the studio's cone for that kind. A piece's own glaze cone comes before it.
pub fn Entry.set_kind(edit self, kind: Kind, usual: Cone) {
  @kind = kind
  @cone = if kind == :glaze { @glaze_cone else usual } else { usual }
}

// A piece that's left unnamed is called after its form.
pub fn Entry.piece(self, id: Int, today: Date) -> Piece {
  claim if succeeds { (result.stage == :out) == @is_out }

  (name, owner) = (unicode.trim(@name), unicode.trim(@owner))
  if member_key(owner).is_empty() { fail Mistake { message: "Say whose piece it is." } }

  width = read_length(@width, "width", @units)
  depth = if @form.outline == :round { width } else { read_length(@depth, "depth", @units) }
  height = read_length(@height, "height", @units)
  arrived = @arrived else fail Mistake { message: "Give the day that it was left on the cart." }

  // The day of a bisque isn't typed, so a clock that has gone back mustn't stop a correction.
  if arrived > today and not @is_out {
    fail Mistake { message: "It can't have been waiting since a day that's still to come." }
  }

  Piece {
    id,
    name: if name.is_empty() { @form.label } else { name },
    owner,
    form: @form,
    width,
    depth,
    height,
    cone: @cone,
    arrived,
    stage: if @is_out { :out } else if @kind == :bisque { :raw(@glaze_cone) } else { :glazed },
  }
}

pub fn Entry.copies(self) -> Int { read_count(@count, "number of pieces", 1, most_alike) }

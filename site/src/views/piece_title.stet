// A piece's name in a list, with the button that corrects it.
import icons { Icon }
import ../rules/piece { Piece }
import ../state/editor

pub view Title(piece: Piece) {
  <span class="title">
    <strong>{piece.name}</strong>
    <button
      class="ghost icon small"
      aria-label="Edit {piece.name}"
      on.click={editor.begin_correcting(piece)}
    >
      <Icon name={icons.pencil}/>
    </button>
  </span>
}

// The pieces to choose from, and the buttons that take moves back.
import browser
import icons { Icon }
import ./art/port { draw_sample }
import ./hand
import ./play
import ./rules/pieces { Kind }
import ./rules/workbench { Tool }

pub view ToyBox() {
  <div class="toy-box">
    <div class="tools" role="group" aria-label="Toy box">
      for kind in hand.kinds { <PieceButton kind={kind}/> }
      <button
        class="tool"
        aria-label="Lift out"
        aria-pressed={hand.tool == Tool.lift}
        data-tip="Puts a piece back in the toy box. So does a right click."
        on.click={hand.choose(:lift)}
      >
        <Icon name={icons.hand}/>
        <span>"Lift out"</span>
      </button>
    </div>
    <div class="history" role="group" aria-label="History">
      <button
        class="icon ghost"
        aria-label="Undo"
        data-tip="Undo"
        disabled={not play.bench.can_undo()}
        on.click={play.undo()}
      >
        <Icon name={icons.undo_2}/>
      </button>
      <button
        class="icon ghost"
        aria-label="Redo"
        data-tip="Redo"
        disabled={not play.bench.can_redo()}
        on.click={play.redo()}
      >
        <Icon name={icons.redo_2}/>
      </button>
      <button
        class="icon ghost"
        aria-label="Start over"
        data-tip="Start over"
        disabled={play.harbor.placed.is_empty()}
        on.click={play.start_over()}
      >
        <Icon name={icons.trash_2}/>
      </button>
    </div>
  </div>
}

view PieceButton(kind: Kind) {
  <button
    class="tool"
    id="tool-{kind.name}"
    class.used-up={play.harbor.left(kind) == 0}
    aria-pressed={hand.tool == Tool.build(kind)}
    data-tip={purpose(kind)}
    on.click={hand.choose(:build(kind))}
  >
    <Sample kind={kind}/>
    <span>"{kind.label} "<small>"{play.harbor.left(kind)} left"</small></span>
  </button>
}

pub view Sample(kind: Kind) {
  <canvas width="96" height="96" aria-hidden="true" on.mount={draw_sample(element, kind)}></canvas>
}

table purpose(kind: Kind) -> Str {
  :quay   => "Waves bounce off it. Drag to lay a wall."
  :sponge => "Waves die on it. Drag to lay a beach."
  else    => "Makes one berth. Press it again in the bath to turn it."
}

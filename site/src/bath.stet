// The canvas, and the loop that paints it.
import browser
import ./art/bubbles { draw_bubbles }
import ./art/fleet { draw_fleet, draw_frames, draw_tags }
import ./art/overlays { draw_looseness, draw_out_of_reach, draw_wave_map, draw_wave_numbers }
import ./art/picture { draw_bath, draw_falling_pieces, draw_port }
import ./art/preview { draw_cursor, draw_preview }
import ./art/stage { Stage }
import ./art/tub { new_easel }
import ./hand
import ./options
import ./rules/grid { Tile }
import ./scene { Scene }
import ./shown
import ./sounds

// A hidden tab gets no frames, so the bath doesn't try to catch up on more than this.
const longest_frame_seconds = 0.25

live out_of_reach = shown.verdict.out_of_reach()
live shows_looseness = shown.marks_looseness(hand.tool)

pub view Bath() {
  // A press may shorten the score or a card, and a page that's scrolled to its foot would then
  // slide the bath away. So the page is propped at this height until the pointer has left.
  var propped_height = 0

  <canvas
    id="bath"
    role="application"
    tabindex="0"
    aria-label="The bath. Move with the arrow keys, and press Enter to {shown.mode.deed}."
    on.keydown={hand.key_down(event, is_on_end())}
    on.mount={
      hand.watch_for_pinches()
      await animate(element)
    }
    on.pointerdown={
      @propped_height = document.element("html").scroll_height
      hand.pointer_down(event)
    }
    on.pointermove={hand.pointer_move(event)}
    on.pointerup={hand.pointer_up(event)}
    on.pointercancel={hand.pointer_cancel(event)}
    on.blur={hand.release()}
    on.pointerleave={
      if not hand.is_holding { @propped_height = 0 }
      hand.withdraw()
    }
    on.contextmenu.prevent={}
  ></canvas>
  <div class="page-prop" style.height="{@propped_height}px"></div>
  <p id="cursor" class="sr-only" role="status">
    if hand.over is some(tile) { {describe(tile)} }
  </p>
}

// The button that changed what's in the bath has gone, and may have been far down the page.
pub fn turn_to_bath() {
  Window.scroll_into_view("top")
  Window.focus("bath")
}

fn is_on_end() -> Bool {
  canvas = document.element("canvas#bath")
  canvas.client_height > canvas.client_width
}

fn describe(tile: Tile) -> Text {
  what = match shown.verdict.ground.at(tile) {
    :water => "waves of {shown.verdict.waves.at(tile)} mm"
    :quay => "quay"
    :sponge => "sponge"
    :deck => "jetty"
  }

  "Column {tile.x + 1}, row {tile.y + 1}: {what}{looseness_at(tile)}."
}

fn looseness_at(tile: Tile) -> Text {
  if not @shows_looseness { return "" }
  harbor = shown.verdict.harbor
  piece = harbor.piece_at(tile) else return ""
  if harbor.placed.has(piece) { ", {shown.mode.unstuck}" } else { ", stuck down" }
}

fn animate(canvas: HTMLCanvasElement) {
  pen = canvas.get_context("2d") else return
  easel = new_easel()
  var scene = Scene(shown.rhythm, shown.verdict)
  var last_frame = await Window.next_frame()
  loop {
    now = await Window.next_frame()
    seconds = min((now - last_frame) / 1000.0, longest_frame_seconds)
    last_frame = now
    if scene.verdict != shown.verdict or scene.rhythm != shown.rhythm { show_change(edit scene) }

    if options.is_rolling { scene.roll_waves(seconds) }
    scene.advance(seconds)
    paint(pen, easel, fit(canvas), scene)
  }
}

fn show_change(edit scene: Scene) {
  if shown.verdict.harbor.placed.size < scene.verdict.harbor.placed.size {
    sounds.slurp()
  } else {
    sounds.plop()
  }

  if shown.verdict.is_everyone_happy() and not scene.verdict.is_everyone_happy() {
    sounds.fanfare()
    scene.solved_at = scene.seconds
  }

  scene.rebuild(shown.rhythm, shown.verdict)
}

fn paint(pen: CanvasRenderingContext2D, easel: OffscreenCanvas, stage: Stage, scene: Scene) {
  stage.begin(pen)
  draw_bath(pen, easel, scene)
  if options.shows_wave_map { draw_wave_map(pen, scene.verdict) }
  draw_out_of_reach(pen, @out_of_reach)
  draw_port(pen, scene)
  if @shows_looseness { draw_looseness(pen, scene.verdict.harbor) }
  if options.shows_wave_map { draw_frames(pen, scene) }
  draw_fleet(pen, scene)
  draw_falling_pieces(pen, scene)
  if hand.over is some(tile) {
    if shown.mode.has_tools {
      draw_preview(pen, scene.verdict.harbor, hand.tool, tile, hand.facing)
    } else {
      draw_cursor(pen, scene.verdict.harbor, tile)
    }
  }

  if not options.shows_wave_map { draw_tags(pen, stage, scene) }
  if scene.solved_at is some(moment) { draw_bubbles(pen, scene.seconds - moment) }
  if options.shows_wave_map { draw_wave_numbers(pen, stage, scene.verdict) }
}

// Gives the canvas as many pixels as the screen has for it, up to twice its size on the page.
fn fit(canvas: HTMLCanvasElement) -> Stage {
  sharpness = min(window.device_pixel_ratio, 2.0)
  width = (F64(canvas.client_width) * sharpness).to_int_clamped(1, 8192)
  height = (F64(canvas.client_height) * sharpness).to_int_clamped(1, 8192)
  if canvas.width != width or canvas.height != height {
    canvas.width = width
    canvas.height = height
  }

  Stage { width: F64(width), height: F64(height) }
}

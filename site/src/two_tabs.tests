// A plain model of the whole game, which is played beside it in two tabs. After every step, the
// cards, the score, the canvas's tags and the save have to belong to the model's harbor.
import random
import test_tabs { BrowserTab, becomes_true, css, wait }
import ./helpers { code_in, color_at, link_in, link_to, open_game, progress_in, stroke }
import ./rules/design { Design }
import ./rules/grid { Point }
import ./rules/harbor { Harbor, ToyBox }
import ./rules/levels { Level, levels }
import ./rules/links { puzzle_in }
import ./rules/pieces { Piece, line_of }
import ./rules/rhythm { Rhythm }
import ./rules/verdict { Verdict, judge }
import ./rules/workbench { Tool, Workbench }

with test_tabs

table Bath | number: Int {
  first    | 0
  swell    | 5
  free     | 8
}

// The puzzles are the first bath under one name, with a short wall or a long one for an answer. The
// last is the long one, sent back with the short wall.
table Sent | number: Int | par: Int | first_par: Int {
  short    | 9           | 3        | 3
  long     | 10          | 4        | 4
  back     | 11          | 3        | 4
}

fn Sent.link(self) -> Text {
  answer = line_of(:quay, (16, 10), (16, 11 - @par))
  link_to("Twin", design: Design {
    rhythm: :steady,
    guests: levels[0].guests,
    fixtures: levels[0].fixtures,
    answer,
    first_loose: if self == :back { ToyBox { quays: @first_par } } else { none },
  })
}

const baths: List<Level> = levels + Sent.all.map(sent => Level {
  ..levels[0],
  id: code_in(sent.link()),
  title: "Twin",
  toy_box: ToyBox { quays: 2 * sent.first_par },
  par: sent.par,
})

// There are few moves, so that they often meet. Either wall solves the first bath, and the jetty
// solves free play unless the bather is lazy. Pressing the jetty again turns it.
table Move   | tool: Tool            | from: (Int, Int) | to: (Int, Int) {
  long_wall  | :build(:quay)         | (16, 10)         | (16, 7)
  short_wall | :build(:quay)         | (16, 10)         | (16, 8)
  jetty      | :build(:dinghy_jetty) | (20, 6)          | (20, 6)
  trim       | :lift                 | (16, 7)          | (16, 7)
  sweep      | :lift                 | (20, 6)          | (16, 9)
}

type Step =
  | make(Move)
  | undo
  | redo
  | start_over
  | open(Bath)
  | slide(Rhythm)
  | reload
  | change_tab
  | follow(Sent)
  | remove(Sent)
  | sketch
  | send_back

// A level's harbor. If Start over made it, `cleared` is the one that was there before.
data Version { harbor: Harbor, cleared: Harbor? = none }

// What Undo and Redo would bring back.
data Trail { past: List<Version> = [], future: List<Version> = [] }

// What one tab has open, and its trail in each level.
data Sitting { tab: BrowserTab, number: Int = 0, trails: List<Trail> }

// All that a tab can undo when it has just loaded, or when another tab has changed the harbor.
fn fresh_trail(version: Version) -> Trail {
  harbor = version.cleared else return Trail {}
  Trail { past: [Version { harbor }] }
}

// The first sitting is the one that's being played.
data Model {
  sittings: List<Sitting>,
  versions: List<Version>,
  bests: Map<(Int, Rhythm), Int> = Map(),
  best_harbors: Map<Int, List<Piece>> = Map(),
  rhythm: Rhythm = :steady,
  last_saved: Int = 0,
  listed: List<Sent> = [],
}

fn new_model() -> Model {
  versions = baths.map(level => {
    var harbor = Harbor(level.fixtures, level.toy_box)
    for piece in level.head_start { _ = harbor.place(piece) }
    Version { harbor }
  })

  sittings = List.filled_by(2, _ => Sitting { tab: open_game(), trails: versions.map(fresh_trail) })
  Model { sittings, versions }
}

fn Model.rhythm_in(self, number: Int) -> Rhythm {
  if number == Bath.free.number { @rhythm } else { baths[number].rhythm }
}

fn Model.verdict(self, number: Int) -> Verdict {
  judge(@versions[number].harbor, @rhythm_in(number), baths[number].guests)
}

fn Model.take_step(edit self, step: Step) {
  Sitting { tab, number, .. } = copy @sittings[0]
  before = copy @versions[number]
  match step {
    :make(move) => {
      if move.tool is :build(kind) and before.harbor.toy_box.count(kind) == 0 { return }
      tab.click(if move.tool is :build(kind) { css("#tool-{kind.name}") } else { "Lift out" })
      stroke(tab, [move.from, move.to])
      var bench = Workbench(before.harbor)
      _ = bench.press(move.tool, Point { x: move.from.0, y: move.from.1 }, :west)
      bench.drag(Point { x: move.to.0, y: move.to.1 })
      @build(Version { harbor: bench.harbor })
    }
    :start_over => {
      if before.harbor.placed.is_empty() { return }
      tab.click("Start over")
      empty = Harbor(before.harbor.fixtures, before.harbor.toy_box)
      @build(Version { harbor: empty, cleared: before.harbor })
    }
    :undo => {
      @versions[number] = @sittings[0].trails[number].past.pop() else return
      @sittings[0].trails[number].future.push(before)
      tab.click("Undo")
    }
    :redo => {
      @versions[number] = @sittings[0].trails[number].future.pop() else return
      @sittings[0].trails[number].past.push(before)
      tab.click("Redo")
    }
    :open(bath) => {
      if bath.number == number { return }
      tab.click(css("[role=tab]:nth-child({bath.number + 1})"))
      @sittings[0].number = bath.number
    }
    :slide(rhythm) => {
      if number != Bath.free.number { return }
      tab.click(rhythm.label)
      @rhythm = rhythm
    }
    :reload => {
      tab.reload()
      @sittings[0] = Sitting { tab, number: @last_saved, trails: @versions.map(fresh_trail) }
      return
    }
    :follow(sent) => {
      tab.visit(sent.link())
      if not @listed.has(sent) { @listed.insert(0, sent) }
      @sittings[0].number = sent.number
    }
    :remove(sent) => return @remove(sent)
    :send_back => return @send_back()
    :sketch => {
      if number != Bath.free.number { return }
      tab.click("Make a puzzle")
      stroke(tab, [(20, 6), (23, 6)])
      tab.click("Back to free play")
      return
    }
    :change_tab => {
      @sittings.reverse()
      return
    }
  }

  if @versions[number] != before { @sittings[1].trails[number] = fresh_trail(@versions[number]) }
  @score(@sittings[0].number)
}

fn Model.can_send_back(self, number: Int) -> Bool {
  Sent.all.any(sent => sent.number == number and (@bests.get((number, :steady)) else 99) < sent.par)
}

// This changes nothing in the model, so it mustn't in either tab or in the save.
fn Model.send_back(self) {
  Sitting { tab, number, .. } = @sittings[0]
  if not @can_send_back(number) { return }
  tab.click("Beat that")
  puzzle = puzzle_in(code_in(link_in(tab))) else panic("that's no puzzle")
  sent = puzzle.playable()?.level else panic("that can't be played")
  expect sent.id != baths[number].id and puzzle.design.answer == @best_harbors[number]
  expect sent
    == Level { ..baths[number], id: sent.id, brief: sent.brief, par: @bests[(number, :steady)] }
}

fn Model.remove(edit self, sent: Sent) {
  row = @listed.find(sent) else return
  tab = @sittings[0].tab
  for target in ["Puzzles", css(".puzzles li:nth-child({row + 1}) .remove"), "Remove it", "Close"] {
    tab.click(target)
  }

  _ = @listed.remove(row)
  _ = @bests.swap_remove((sent.number, :steady))
  @versions[sent.number] = Version {
    harbor: Harbor(baths[sent.number].fixtures, baths[sent.number].toy_box),
  }

  if @last_saved == sent.number or @sittings[0].number == sent.number {
    @last_saved = Bath.free.number
  }

  for edit sitting in @sittings {
    sitting.trails[sent.number] = Trail {}
    if sitting.number == sent.number { sitting.number = Bath.free.number }
  }
}

fn Model.build(edit self, version: Version) {
  number = @sittings[0].number
  if version.harbor == @versions[number].harbor { return }
  @sittings[0].trails[number].past.push(@versions[number])
  @sittings[0].trails[number].future.clear()
  @versions[number] = version
}

fn Model.score(edit self, number: Int) {
  @last_saved = number
  used = @versions[number].harbor.placed.size
  contest = (number, @rhythm_in(number))
  if @verdict(number).is_everyone_happy() and used < (@bests.get(contest) else 9999) {
    @bests[contest] = used
    @best_harbors[number] = @versions[number].harbor.placed
  }
}

fn Model.expect_shown_in(self, sitting: Sitting) {
  (tab, level, verdict) = (sitting.tab, baths[sitting.number], @verdict(sitting.number))
  expect tab.texts(css("hgroup h2")) == [level.title]
  expect tab.texts(css(".waves"))
    == verdict.stays.filter_map(stay => if stay.outcome is :settled(_, waves) {
      "{waves} mm"
    } else {
      none
    })

  (happy, used) =
    (verdict.stays.count(stay => stay.is_happy()), @versions[sitting.number].harbor.placed.size)
  headline: Text = if happy < level.guests.size {
    "{happy} of {level.guests.size} happy"
  } else if used <= (level.par else -1) {
    "Happy, and on par!"
  } else {
    "Everyone’s happy!"
  }

  expect tab.texts(css(".score h3")) == [headline] and tab.count(css(".guest.happy")) == happy
  tally = tab.texts(css(".score p"))[0]
  expect tally.starts_with("{used} piece")
  on_rhythm: Text = if sitting.number == Bath.free.number { " on {@rhythm.label}" } else { "" }
  best = @bests.get((sitting.number, @rhythm_in(sitting.number)))
  expect tally.cut_text(" Your best").1.map(rest => "{rest}")
    == best.map(n => "{on_rhythm} is {n}.")
  solved = Set.of(@bests.keys().map(contest => contest.0)).keys()
  expect tab.count(css("header .medal")) == solved.count(number => number < levels.size)
  expect tab.count(css(".beat-that")) == if @can_send_back(sitting.number) { 1 } else { 0 }
  expect tab.is_disabled("Undo") == sitting.trails[sitting.number].past.is_empty()
  expect tab.is_disabled("Redo") == sitting.trails[sitting.number].future.is_empty()

  // The bubbles that greet a solved harbor may hide a tag for a few seconds.
  expect becomes_true(5s, () => has_tags_of(tab, verdict))
}

// A berth's tag is green for a snug boat, red for a seasick one, and dark if it's empty.
fn has_tags_of(tab: BrowserTab, verdict: Verdict) -> Bool {
  verdict.berths.all(berth => {
    wanted = match verdict.stays.first_where(
      stay => stay.outcome == :settled(berth.area, berth.waves)
    ) {
      some(stay) => if stay.is_happy() { (0x14, 0x80, 0x4f) } else { (0xc9, 0x30, 0x2c) }
      none => (0x17, 0x38, 0x4a)
    }

    color = color_at(tab, F64(berth.area.x) - 0.1, F64(berth.area.y) - 0.32)
    (color.r, color.g, color.b) == wanted
  })
}

fn Model.expect_saved(self) {
  saved = progress_in(@sittings[0].tab)
  expect saved.free_play_rhythm == @rhythm
  expect saved.puzzles == @listed.map(sent => baths[sent.number].id)
  expect saved.fewest_pieces.values().sorted() == @bests.values().sorted()
  for number, level in baths {
    expect (saved.harbors.get(level.id) else level.head_start) == @versions[number].harbor.placed
    for rhythm in Rhythm.all {
      expect saved.best_in(level, rhythm) == @bests.get((number, rhythm))
    }
  }
}

// Returns the best scores in the first bath, and in free play on Steady.
fn play_through(steps: [Step]) -> (Int?, Int?) {
  var model = new_model()
  for step in steps {
    model.take_step(step)
    wait(250ms)
    for sitting in model.sittings { model.expect_shown_in(sitting) }
    model.expect_saved()
  }

  (model.bests.get((Bath.first.number, :steady)), model.bests.get((Bath.free.number, :steady)))
}

test "the score follows drags, undo, redo, starting over and a reload" {
  set_time_limit(3m)
  steps: List<Step> = [
    :make(:long_wall), :undo, :redo, :change_tab, :make(:trim), :undo, :start_over, :reload,
    :open(:swell), :make(:jetty), :change_tab, :open(:swell), :make(:jetty), :undo,
  ]
  expect play_through(steps) == (some(3), none)
}

test "the score follows a turn and a change of rhythm, in both tabs" {
  set_time_limit(3m)
  steps: List<Step> = [
    :open(:free), :slide(:lazy), :make(:jetty), :change_tab, :reload, :slide(:steady),
    :make(:jetty), :change_tab, :make(:sweep), :open(:first), :change_tab, :undo, :slide(:giddy),
    :make(:jetty), :slide(:lazy),
  ]
  expect play_through(steps) is (none, some(_))
}

test "Start over can be undone in either tab, whatever was opened, reloaded or redone since" {
  set_time_limit(3m)
  steps: List<Step> = [
    :make(:long_wall), :start_over, :change_tab, :open(:swell), :make(:jetty), :open(:first), :undo,
    :redo, :make(:short_wall), :undo, :reload, :undo, :change_tab, :make(:sweep), :open(:swell),
  ]
  expect play_through(steps) == (some(3), none)
}

test "the score follows any steps" {
  set_time_limit(3m)
  var rng = random.new(each(1..=4))
  choices: List<Step> = Move.all.map(move => Step.make(move))
    + [:make(:jetty), :undo, :undo, :redo, :start_over, :reload, :change_tab, :change_tab]
    + Bath.all.map(bath => Step.open(bath))
    + Rhythm.all.map(rhythm => Step.slide(rhythm))
  var steps = List<Step>()
  for _ in 0..20 { steps.push(choices[rng.below(choices.size)]) }
  _ = play_through(steps)
}

test "puzzles are played, shared and removed without touching each other or any level" {
  set_time_limit(5m)
  steps: List<Step> = [
    :make(:long_wall), :follow(:short), :make(:short_wall), :change_tab, :follow(:long),
    :make(:long_wall), :start_over, :follow(:short), :make(:sweep), :change_tab, :remove(:short),
    :make(:jetty), :sketch, :undo, :follow(:long), :undo, :follow(:short), :open(:first), :undo,
  ]
  expect play_through(steps) is (some(4), some(_))
}

test "either tab sends back the best, whatever was built since, and nothing changes for it" {
  set_time_limit(5m)
  steps: List<Step> = [
    :follow(:long), :make(:long_wall), :make(:trim), :undo, :send_back, :change_tab, :follow(:long),
    :start_over, :send_back, :follow(:back), :make(:long_wall), :change_tab, :send_back, :undo,
    :remove(:long), :follow(:long), :make(:long_wall), :send_back, :follow(:back), :make(:trim),
  ]
  expect play_through(steps) == (none, none)
}

test "the score follows any steps among puzzles" {
  set_time_limit(5m)
  var rng = random.new(each(1..=2))
  choices: List<Step> = [:make(:long_wall), :make(:short_wall), :make(:sweep), :undo, :redo]
    + [:start_over, :reload, :change_tab, :change_tab, :open(:first), :sketch, :send_back]
    + Sent.all.flat_map(sent => [Step.follow(sent), Step.follow(sent), Step.remove(sent)])
  var steps: List<Step> = [:follow(:short), :change_tab, :follow(:long)]
  for _ in 0..17 { steps.push(choices[rng.below(choices.size)]) }
  _ = play_through(steps)
}

// Lays out the facing timelines. Time runs to the right. The passing run is on top, the failing run
// is its mirror image below, and a strand joins each event to its counterpart.
import ../comparing/alignment { Alignment, Run }
import ../comparing/citations { Party }
import ../comparing/crossings { Crossing, Resource }
import ../study { Study }
import ./columns { Column, Columns, around, centered }
import ./lanes { color_of }

const lane_height = 21
const title_height = 34
const strand_height = 84
const right_margin = 18
const least_pitch = 17
const most_pitch = 56

// The finding that's on show.
pub data Focus { resource: Resource, crossing: Crossing }

pub type Mark = plain | unmatched | reworded | on_resource | error
pub data Dot { run: Run, at: Int, x: Int, y: Int, mark: Mark }

// One step, with a dot for each run that it's shown in.
pub data Strand { color: Int, dots: List<Dot>, party: Party?, is_reworded: Bool }
pub data Track { run: Run, name: Text, color: Int, y: Int }
pub data Gap { run: Run, skipped: Int, x: Int }

// `left` is where the threads' names end. Each run takes up `run_height`, at the top or the bottom.
pub data Scene {
  width: Int,
  height: Int,
  left: Int,
  run_height: Int,
  tracks: List<Track> = [],
  strands: List<Strand> = [],
  gaps: List<Gap> = [],
}

fn names_width(width: Int) -> Int {
  if width < 560 { 92 } else { 150 }
}

pub fn columns_in(width: Int) -> Columns {
  ((width - names_width(width) - right_margin) / least_pitch).clamp(8, 120)
}

// The longer log is the one to pan along.
pub fn leading_run(alignment: Alignment) -> Run {
  if alignment.passing.events.size > alignment.failing.events.size { :passing } else { :failing }
}

// `panned_to` is an event of the leading run, if the person has moved away from the focus.
pub fn Scene.new(study: Study, focus: Focus?, panned_to: Int?, width: Int) -> Scene {
  alignment = study.comparison.alignment
  passing = columns_in_view(alignment, :passing, focus, panned_to, columns_in(width))
  failing = columns_in_view(alignment, :failing, focus, panned_to, columns_in(width))
  lanes = (lanes_in(study, :passing, passing) + lanes_in(study, :failing, failing))
  shown = Set.of(lanes.sorted())
  run_height = title_height + shown.size * lane_height
  var scene = Scene {
    width,
    height: 2 * run_height + strand_height,
    left: names_width(width),
    run_height,
  }

  pitch =
    min((width - scene.left - right_margin) / max(max(passing.size, failing.size), 1), most_pitch)
  scene.add_run(study, focus, :passing, passing, shown, pitch)
  scene.add_run(study, focus, :failing, failing, shown, pitch)

  // The finding's two strands are drawn last, over the others.
  scene.strands.sort_by(strand => strand.party is not none)
  scene
}

fn columns_in_view(
  alignment: Alignment,
  run: Run,
  focus: Focus?,
  panned_to: Int?,
  columns: Columns,
) -> List<Column> {
  size = alignment.log(run).events.size
  if panned_to is none and focus is some(shown) {
    (a, b) = (shown.crossing.first.step.at(run), shown.crossing.second.step.at(run))
    return around(size, min(a, b), max(a, b), columns)
  }

  centered(size, nearest_in(alignment, run, panned_to else 0), columns)
}

// The event of this run that best matches an event of the leading run.
fn nearest_in(alignment: Alignment, run: Run, leader_at: Int) -> Int {
  leader = leading_run(alignment)
  start = min(leader_at, alignment.log(leader).events.size - 1)
  if run == leader { return max(start, 0) }
  for at in reverse 0..start + 1 {
    if alignment.step_of(leader, at) is some(step) { return step.at(run) }
  }

  0
}

fn lanes_in(study: Study, run: Run, columns: [Column]) -> List<Int> {
  columns.filter_map(column => if column is :event(at) { study.lane_of(run, at) } else { none })
}

fn Scene.add_run(
  edit self,
  study: Study,
  focus: Focus?,
  run: Run,
  columns: [Column],
  shown: Set<Int>,
  pitch: Int,
) {
  for lane in shown {
    name = study.lanes.all[lane].name(run) else continue
    @tracks.push(Track { run, name, color: color_of(lane), y: @lane_y(run, shown, lane) })
  }

  for position, column in columns {
    x = @left + position * pitch + pitch / 2
    match column {
      :gap(skipped) => @gaps.push(Gap { run, skipped, x })
      :event(at) => {
        y = @lane_y(run, shown, study.lane_of(run, at))
        @add_dot(study, focus, Dot { run, at, x, y, mark: mark_of(study, focus, run, at) })
      }
    }
  }
}

fn Scene.lane_y(self, run: Run, shown: Set<Int>, lane: Int) -> Int {
  row = shown.position(lane) else panic("every lane with an event is shown")
  from_edge = title_height + row * lane_height + lane_height / 2 - 4
  if run == :passing { from_edge } else { @height - from_edge }
}

// A failing dot joins its counterpart's strand, if that's in the picture.
fn Scene.add_dot(edit self, study: Study, focus: Focus?, dot: Dot) {
  step = study.comparison.alignment.step_of(dot.run, dot.at)
  for edit strand in @strands {
    first = strand.dots[0]
    if dot.run == :failing and first.run == :passing and step?.passing == first.at {
      return strand.dots.push(dot)
    }
  }

  var party: Party? = none
  if focus is some(shown) and step == shown.crossing.first.step { party = :a }
  if focus is some(shown) and step == shown.crossing.second.step { party = :b }
  color = color_of(study.lane_of(dot.run, dot.at))
  is_reworded = step is some(found) and study.comparison.alignment.is_reworded(found)
  @strands.push(Strand { color, dots: [dot], party, is_reworded })
}

fn mark_of(study: Study, focus: Focus?, run: Run, at: Int) -> Mark {
  alignment = study.comparison.alignment
  if run == :failing and study.comparison.first_error == at { return :error }
  step = alignment.step_of(run, at) else return :unmatched
  if alignment.is_reworded(step) { return :reworded }
  resource = focus?.resource else return :plain
  name = if run == :passing { resource.passing } else { resource.failing }
  is_on_resource = alignment.event(run, at).touches.any(touch => touch.resource == name)
  if is_on_resource { :on_resource } else { :plain }
}

// Straight down through the passing run, across the space between, and down through the failing
// run.
pub fn Scene.path(self, from: Dot, to: Dot) -> Text {
  (top, middle, bottom) = (@run_height, @height / 2, @height - @run_height)
  "M{from.x} {from.y}V{top}C{from.x} {middle} {to.x} {middle} {to.x} {bottom}V{to.y}"
}

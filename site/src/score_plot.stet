// Draws a course's score beside its group's middle range and median.
import ../../share/ratings { Score, score_text }
import ../../src/standing { MiddleRange, Standing }
import ./plot_layout { position }

// These are in pixels. The marks stand on the axis, and the course's own label is above them.
const axis_y = 60
const median_height = 32
const range_height = 24

pub view ScorePlot(score: Score, found: Standing, start: Int) {
  live own_x = position(score, start)
  live median_x = position(found.median, start)

  <svg
    class="plot"
    height="82"
    role="img"
    aria-label="This course scored {score_text(score)}. Its group's middle range is {range_text(found.range)}, and its median is {score_text(found.median)}"
  >
    <line class="axis" x1="0" x2="100%" y1={axis_y} y2={axis_y}/>
    for tick in start..=500 by 50 {
      x = position(tick, start)
      <line class="axis" x1="{x}%" x2="{x}%" y1={axis_y} y2={axis_y + 4}/>
      <text class="tick" x="{x}%" y={axis_y + 18}>"{tick / 100}.{tick % 100 / 10}"</text>
    }
    <RangeShading range={found.range} start={start}/>
    <line
      class="median"
      x1="{@median_x}%"
      x2="{@median_x}%"
      y1={axis_y - median_height}
      y2={axis_y}
    />
    <line class="own" x1="{@own_x}%" x2="{@own_x}%" y1="20" y2={axis_y}/>
    <text class="own-label" x="{@own_x}%" y="14">{score_text(score)}</text>
  </svg>
}

// A patch of fixed width at its center keeps a narrow range in sight, even behind the other marks.
view RangeShading(range: MiddleRange, start: Int) {
  (from, to) = (position(range.low, start), position(range.high, start))
  (center, top) = ((from + to) / 2.0, axis_y - range_height)

  <rect class="range" x="{from}%" width="{to - from}%" y={top} height={range_height}/>
  <rect
    class="range-center"
    x="{center}%"
    width="10"
    transform="translate(-5)"
    y={top}
    height={range_height}
  />
}

pub view PlotLegend(found: Standing) {
  <ul class="legend muted">
    <li class="own-key">"This course"</li>
    <li class="range-key">"Others' middle range, {range_text(found.range)}"</li>
    <li class="median-key">"Their median, {score_text(found.median)}"</li>
  </ul>
}

fn range_text(range: MiddleRange) -> Text { "{score_text(range.low)} to {score_text(range.high)}" }

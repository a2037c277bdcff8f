// Draws a course's score among those of its group.
import ../../share/ratings { Score, score_text }
import ../../src/standing { Standing }
import ./plot_layout { bin_width, position }

// These are in pixels. The marks stand on the axis, and the course's own label is above them.
const axis_y = 76
const marks_height = 48
const row_height = 12

pub view ScorePlot(score: Score, found: Standing, start: Int) {
  live own_x = position(score, start)
  live median_x = position(found.median, start)

  <svg
    class="plot"
    height="98"
    role="img"
    aria-label="This course scored {score_text(score)}, and its group's median is {score_text(found.median)}"
  >
    <line class="axis" x1="0" x2="100%" y1={axis_y} y2={axis_y}/>
    for tick in start..=500 by 50 {
      x = position(tick, start)
      <line class="axis" x1="{x}%" x2="{x}%" y1={axis_y} y2={axis_y + 4}/>
      <text class="tick" x="{x}%" y={axis_y + 18}>"{tick / 100}.{tick % 100 / 10}"</text>
    }
    <OtherCourses scores={found.others} start={start}/>
    <line
      class="median"
      x1="{@median_x}%"
      x2="{@median_x}%"
      y1={axis_y - marks_height}
      y2={axis_y}
    />
    <line class="own" x1="{@own_x}%" x2="{@own_x}%" y1="20" y2={axis_y}/>
    <text class="own-label" x="{@own_x}%" y="14">{score_text(score)}</text>
  </svg>
}

// Each course is a dot, unless those would pile up too high. Then they're counted in bars.
view OtherCourses(scores: [Score], start: Int) {
  live dots = plot_layout.stack_dots(scores, (500 - start) / 33)

  if @dots.all(dot => dot.row < marks_height / row_height) {
    for i, dot in @dots key i {
      <circle
        class="other"
        cx="{position(dot.score, start)}%"
        cy={axis_y - 7 - dot.row * row_height}
        r="5"
      />
    }
  } else {
    counts = plot_layout.bins(scores)
    tallest = counts.values().max() else return
    for from, count in counts key from {
      height = max(2, marks_height * count / tallest)
      <rect
        class="other"
        x="{position(from, start)}%"
        width="{position(start + bin_width, start)}%"
        y={axis_y - height}
        height={height}
      />
    }
  }
}

pub view PlotLegend(found: Standing) {
  (some(lowest), some(highest)) = (found.others.first(), found.others.last()) else return

  <ul class="legend muted">
    <li class="own-key">"This course"</li>
    <li class="other-key">"Other courses, {score_text(lowest)} to {score_text(highest)}"</li>
    <li class="median-key">"Their median, {score_text(found.median)}"</li>
  </ul>
}

import ../report/charts { Chart }
import ../report/dot_plot { DotPlot, minutes_each_side }
import ../shifts/clock { day_text, time_text }

pub view BarChart(chart: Chart) {
  live tallest = max(1, chart.bars.map(bar => bar.total).max() else 0)

  <figure>
    <Caption text={chart.caption}/>
    <div class="bars" class.of-ranges={chart.bars.any(bar => bar.ends_at_limit)}>
      for i, bar in chart.bars key i {
        description = "{bar.label}: {bar.total}"
        <div
          class="slot"
          class.limit={bar.ends_at_limit}
          role="img"
          aria-label={description}
          data-tip="{bar.label}: {bar.total}"
        >
          if bar.total > 0 {
            <div class="bar" style.height="{percent(bar.total, @tallest)}%">
              if bar.flagged > 0 {
                <b>"{bar.flagged}"</b>
                <div class="flagged" style.height="{percent(bar.flagged, bar.total)}%"></div>
              }
            </div>
          }
          if bar.tick is some(tick) { <small>{tick}</small> }
        </div>
      }
    </div>
    <details>
      <summary>"Show the counts"</summary>
      <ul class="counts">
        for i, bar in chart.bars if bar.total > 0 key i { <li>"{bar.label}: {bar.total}"</li> }
      </ul>
    </details>
  </figure>
}

fn percent(part: Int, whole: Int) -> F64 { F64(1000 * part / whole) / 10.0 }

pub view DotChart(plot: DotPlot) {
  <figure>
    <Caption text={plot.caption}/>
    <div
      class="dots"
      role="img"
      aria-label="A straight line at {time_text(plot.time)}, on {plot.flagged.size} dates"
    >
      for offset in -minutes_each_side..=minutes_each_side by 10 {
        <span class="rule" style.bottom="{height_of(offset)}%">
          {time_text(plot.time + offset)}
        </span>
      }
      for column in 0..plot.days.size by plot.days.size.ceil_div(4) {
        <small style.left="{middle_of(column, plot)}%">{day_text(plot.days[column])}</small>
      }
      for i, dot in plot.others + plot.flagged key i {
        <i
          class="dot"
          class.flagged={i >= plot.others.size}
          style.left="{middle_of(dot.column, plot)}%"
          style.bottom="{height_of(dot.offset)}%"
        ></i>
      }
    </div>
  </figure>
}

fn height_of(offset: Int) -> F64 { percent(offset + minutes_each_side, 2 * minutes_each_side) }

fn middle_of(column: Int, plot: DotPlot) -> F64 { percent(2 * column + 1, 2 * plot.days.size) }

view Caption(text: Str) {
  <figcaption>
    <h3>{text}</h3>
    <span class="key"><i class="flagged"></i>"In this finding"</span>
    <span class="key"><i></i>"Others"</span>
  </figcaption>
}

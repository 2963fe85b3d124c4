import ../report/charts { Chart }

pub view BarChart(chart: Chart) {
  live tallest = max(1, chart.bars.map(bar => bar.total).max() else 0)

  <figure>
    <figcaption>
      <h3>{chart.caption}</h3>
      <span class="key"><i class="flagged"></i>"In this finding"</span>
      <span class="key"><i></i>"Others"</span>
    </figcaption>
    <div class="bars" class.of-ranges={chart.bars.any(bar => bar.ends_at_limit)}>
      for i, bar in chart.bars key i {
        description = "{bar.label}: {bar.total}"
        <div
          class="slot"
          class.limit={bar.ends_at_limit}
          role="img"
          aria-label={description}
          data-tip="{bar.label}: {bar.total}"
        >
          if bar.total > 0 {
            <div class="bar" style.height="{percent(bar.total, @tallest)}%">
              if bar.flagged > 0 {
                <b>"{bar.flagged}"</b>
                <div class="flagged" style.height="{percent(bar.flagged, bar.total)}%"></div>
              }
            </div>
          }
          if bar.tick is some(tick) { <small>{tick}</small> }
        </div>
      }
    </div>
  </figure>
}

fn percent(part: Int, whole: Int) -> F64 { F64(1000 * part / whole) / 10.0 }

// A week drawn as an old paper time card.
import ../report/week_card { Standing }

pub data CardTime { text: Text, standing: Standing }
pub data CardRow { day: Text, times: List<CardTime> }

pub view PaperCard(badge: Str, rows: List<CardRow>, ...div) {
  <div class="paper" ...>
    <header><span>"TIME CARD"</span><b>"№ {badge}"</b></header>
    for row in rows key row.day {
      <p>
        <span>"{row.day} "</span>
        <span class="times">
          for i, time in row.times key i {
            match time.standing {
              :matching => <mark>"{time.text} "</mark>
              :unmatched => <span>"{time.text} "</span>
              :unpaired => <span class="unpaired">"{time.text} "<small>"unpaired "</small></span>
            }
          }
          if row.times.is_empty() { <span>"–"</span> }
        </span>
      </p>
    }
  </div>
}

// A week drawn as an old paper time card.

pub data CardTime { text: Text, is_marked: Bool }
pub data CardRow { day: Text, times: List<CardTime> }

pub view PaperCard(badge: Str, rows: List<CardRow>, ...div) {
  <div class="paper" ...>
    <header><span>"TIME CARD"</span><b>"№ {badge}"</b></header>
    for row in rows key row.day {
      <p>
        <span>"{row.day} "</span>
        <span class="times">
          for i, time in row.times key i {
            if time.is_marked { <mark>"{time.text} "</mark> } else { <span>"{time.text} "</span> }
          }
          if row.times.is_empty() { <span>"–"</span> }
        </span>
      </p>
    }
  </div>
}

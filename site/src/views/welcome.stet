import icons { Icon }
import uploads
import ../audit
import ./paper_card { CardRow, CardTime, PaperCard }

pub view Welcome() {
  <main class="welcome">
    <section class="pitch">
      <p class="eyebrow">"For working-hours audits"</p>
      <h1>"Were these hours punched, " <em>"or typed?"</em></h1>
      <p class="lead">
        "Drop in a month of a factory's clock punches. Get back its shifts, the hours over your limits, and the patterns worth asking about, each with the rows behind it."
      </p>
      <div class="tray">
        <div class="row">
          <uploads.FileButton class="primary" multiple={false} on.files={audit.open_files(value)}>
            <Icon name={icons.file_up}/>"Choose a punch export"
          </uploads.FileButton>
          <button on.click={audit.open_sample()}>"Try a sample month"</button>
        </div>
        <p class="muted">
          "Or drop it anywhere. CSV or tab-separated, with a row for each punch or for each day. It's read in this tab, and never sent or stored."
        </p>
      </div>
    </section>
    <div class="cards" aria-hidden="true">
      <PaperCard class="example" badge="2303" rows={example_rows()}/>
      <PaperCard class="example" badge="2307" rows={example_rows()}/>
    </div>
    <ul class="patterns">
      <li>
        <h2><Icon name={icons.files}/>"Copied"</h2>
        <p>"Weeks that match between badges to the minute, laid side by side."</p>
      </li>
      <li>
        <h2><Icon name={icons.keyboard}/>"Typed in"</h2>
        <p>"The same minute every morning, or a whole line leaving without a queue."</p>
      </li>
      <li>
        <h2><Icon name={icons.scissors}/>"Trimmed"</h2>
        <p>"Departures that pile up just below the overtime limit, and then stop."</p>
      </li>
    </ul>
    <p class="promise muted">
      "Every punch is used once or listed as unpaired. A missing departure is never invented. No pattern is proof of fraud."
    </p>
  </main>
}

const example_week: List<(Text, Text, Text)> = [
  ("MON", "07:52", "17:09"), ("TUE", "07:47", "17:41"), ("WED", "07:58", "17:03"),
  ("THU", "07:49", "18:12"), ("FRI", "07:55", "17:06"), ("SAT", "07:44", "17:14"),
]

fn example_rows() -> List<CardRow> {
  example_week.map(((day, arrival, departure)) => CardRow {
    day,
    times: [arrival, departure].map(text => CardTime { text, standing: :matching }),
  })
}

// The list of findings, beside the one that's open.
import icons { Icon }
import ../audit
import ../report/finding { Finding, Kind, caution, count_badges }
import ./cases { Cases }
import ./chart { BarChart, DotChart }
import ./copied_weeks { CopiedWeeks }
import ./punch_tables { SourceRows }

pub view Findings(edit open_id: Text) {
  live open = audit.findings.get(audit.findings.find_where(it => it.id == @open_id) else 0)

  fn show(id: Str) {
    @open_id = id
    Window.focus("finding-title")
  }

  if @open is some(shown) {
    <div class="findings">
      <nav aria-label="Findings">
        for kind in Kind.all {
          <section>
            <h2 class="eyebrow">{kind.heading}</h2>
            for found in audit.findings if found.kind == kind {
              <button
                class="plain"
                data-kind={kind.name}
                aria-current={if found.id == shown.id { "true" }}
                on.click={show(found.id)}
              >
                <b>{found.title}</b>
                <small class="muted">{count_badges(found.punches)}</small>
              </button>
            }
            if not audit.findings.any(it => it.kind == kind) { <p class="muted">"None found"</p> }
          </section>
        }
      </nav>
      <Detail key={shown.id} found={shown}/>
    </div>
  } else {
    <div class="panel empty">
      <Icon name={icons.search_check}/>
      <h2>"These checks found nothing"</h2>
      <p>
        "That doesn't show that the records are true. Compare them with payslips, production records and what workers tell you."
      </p>
    </div>
  }
}

view Detail(found: Finding) {
  <article class="panel">
    <header>
      <p class="eyebrow">{found.kind.heading}</p>
      <h2 id="finding-title" tabindex="-1">{found.title}</h2>
      <p class="account">{found.summary}</p>
    </header>
    match found.evidence {
      :side_by_side(group) => <CopiedWeeks group={group}><Advice found={found}/></CopiedWeeks>
      :chart(bars) => {
        <BarChart chart={bars}/>
        <Advice found={found}/>
        <SourceRows punches={found.punches}/>
      }
      :dots(plot) => {
        <DotChart plot={plot}/>
        <Advice found={found}/>
        <SourceRows punches={found.punches}/>
      }
      :cases(heading, cases) => {
        <Advice found={found}/>
        <Cases heading={heading} cases={cases} punches={found.punches}/>
      }
      :rows_alone => {
        <Advice found={found}/>
        <SourceRows punches={found.punches}/>
      }
    }
    <p class="muted"><b>"How it was found. "</b>{found.method}</p>
  </article>
}

view Advice(found: Finding) {
  <div class="advice">
    <section class="question">
      <h3 class="eyebrow">"Ask management"</h3>
      <p>{found.question}</p>
    </section>
    <section>
      <h3 class="eyebrow">"What else could explain it"</h3>
      <p>{found.other_explanation}</p>
      <p class="muted">{caution}</p>
    </section>
  </div>
}

// The sheet of questions to take to the factory.
import browser
import icons { Icon }
import ../audit
import ../reading/source { Source }
import ../report/downloads { evidence_csv, no_questions, questions_text }

// `left_out` has the ids of the findings that the auditor doesn't want to ask about.
pub view Questions(file: Source, edit left_out: Set<Text>) {
  live chosen = audit.findings.filter(found => not @left_out.has(found.id))
  live preamble =
    downloads.preamble(file.name, audit.chosen_limits, audit.chosen_timetable, audit.warnings)

  fn choose(id: Str, is_chosen: Bool) {
    if is_chosen { _ = @left_out.swap_remove(id) } else { @left_out.add(id) }
  }

  <div class="questions">
    <aside class="stack screen-only">
      <button class="primary" on.click={Window.print()}>
        <Icon name={icons.printer}/>"Print the questions"
      </button>
      <button
        on.click={Files.download(File([questions_text(@preamble, @chosen)], "questions.txt"))}
      >
        <Icon name={icons.download}/>"Save them as text"
      </button>
      <button
        disabled={@chosen.is_empty()}
        on.click={Files.download(File([evidence_csv(file, @chosen)], "source-rows.csv"))}
      >
        <Icon name={icons.sheet}/>"Save their source rows"
      </button>
      <p class="muted">
        "The questions name no badge, since the factory knows whose each one is. The source rows do, so keep those to yourself."
      </p>
      <fieldset>
        <legend class="eyebrow">"Ask about"</legend>
        for found in audit.findings {
          <label>
            <input
              type="checkbox"
              checked={not @left_out.has(found.id)}
              on.change={choose(found.id, checked)}
            />
            {found.title}
          </label>
        }
      </fieldset>
    </aside>
    <article class="panel">
      <h2>"Questions for factory management"</h2>
      for line in @preamble { <p class="muted">{line}</p> }
      <ol>
        for found in @chosen {
          <li>
            <h3>{found.title}</h3>
            <p class="muted">{found.summary}</p>
            <p class="asked">{found.question}</p>
          </li>
        }
      </ol>
      if @chosen.is_empty() { <p class="empty">{no_questions}</p> }
    </article>
  </div>
}

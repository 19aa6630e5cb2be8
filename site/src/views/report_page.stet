// The report, as a document to print or to copy.
import icons { Icon }
import time
import widgets/toasts
import ../rules/inspection { Heading }
import ../rules/record
import ../rules/report { Asked, Report, Step, disclaimer }
import ../state/desk
import ./entry_forms { AnswerForm, RepairForm }
import ./fault_table { FaultTable }
import ./line_map { LineMap }
import ./reach { Totals }

action copy_report(text: Text) {
  skip if running

  if await Clipboard.write(text) {
    toasts.show("The report was copied.", kind: :success)
  } else {
    toasts.show("This browser wouldn’t copy it.", kind: :error)
  }
}

pub view ReportPage() {
  var answering: Asked? = none
  var marking: Step? = none

  live report = Report.of(desk.inspection, desk.plan)

  <div class="report-page">
    <aside class="card stack" aria-label="Report details">
      <HeadingFields/>
      <button class="primary" on.click={Window.print()}><Icon name={icons.printer}/>"Print"</button>
      <button on.click={copy_report(@report.text())}>
        <Icon name={icons.clipboard}/>"Copy as text"
      </button>
      <small class="muted">
        "The report gives names by their places, and doesn’t spell them out. What you type is printed as it is."
      </small>
    </aside>
    <Document report={@report} on.answer={@answering = value} on.mark={@marking = value}/>
  </div>
  if @answering is some(question) and question.query is some(query) {
    <AnswerForm query={query} question={question.said} on.close={@answering = none}/>
  }
  if @marking is some(step) and step.job is some(job) {
    <RepairForm job={job} step={step.said} on.close={@marking = none}/>
  }
}

view HeadingFields() {
  live heading = desk.inspection.heading
  live date: time.Date? = @heading.date

  <label>
    "Parchment"
    <input
      dir="auto"
      value={@heading.title}
      on.input={desk.set_heading(Heading { ..@heading, title: value }, "title")}
    />
  </label>
  <label>
    "Examiner"
    <input
      dir="auto"
      value={@heading.examiner}
      on.input={desk.set_heading(Heading { ..@heading, examiner: value }, "examiner")}
    />
  </label>
  <label>
    "Date"
    <input
      type="date"
      value={@date}
      on.change={desk.set_heading(Heading { ..@heading, date: value }, "date")}
    />
  </label>
}

view Document(report: Report, on.answer: Asked, on.mark: Step) {
  <article class="paper">
    if report.set_aside is some(notice) { <p class="set-aside">{notice}</p> }
    <header>
      <p class="kicker">"Report of a parchment inspection"</p>
      <h2><bdi>{report.title}</bdi></h2>
      <dl class="details">
        for (label, said) in report.details key label {
          <div><dt>{label}</dt><dd><bdi>{said}</bdi></dd></div>
        }
      </dl>
    </header>
    <p class="disclaimer">{disclaimer}</p>
    <section class="overview">
      <div>
        <h3>"What was found"</h3>
        <p class="conclusion">{report.conclusion}</p>
        <p class="extent">{report.extent}</p>
        <Totals/>
      </div>
      <LineMap/>
    </section>
    if not report.questions.is_empty() {
      <Questions questions={report.questions} on.answer={on.answer(value)}/>
    }
    <Steps report={report} on.mark={on.mark(value)}/>
    if not report.faults.is_empty() {
      <section><h3>"Faults"</h3><FaultTable/></section>
    }
    if not report.entries.is_empty() { <Record lines={report.entries}/> }
  </article>
}

view Questions(questions: List<Asked>, on.answer: Asked) {
  <section>
    <h3>"Questions for a rabbi"</h3>
    <ol class="questions">
      for index, question in questions key index {
        <li>
          <div class="item">
            <p>{question.said}</p>
            if question.query is not none {
              <button
                class="small"
                aria-label="Answer question {index + 1}"
                on.click={on.answer(question)}
              >
                "Answer"
              </button>
            }
          </div>
        </li>
      }
    </ol>
  </section>
}

view Steps(report: Report, on.mark: Step) {
  <section>
    <h3>"Proposed work"</h3>
    <p class="advice">{report.advice}</p>
    if report.counting is some(counting) { <p class="counting">{counting}</p> }
    if report.caution is some(caution) { <p class="caution">{caution}</p> }
    <ul class="steps">
      for index, step in report.steps key index {
        <li>
          <div class="item">
            <p>{step.said}</p>
            if step.job is some(job) {
              <button
                class="small"
                aria-label="Mark done for fault {job.fault.number}"
                on.click={on.mark(step)}
              >
                "Mark done"
              </button>
            } else {
              <small class="muted">"Answer its question first"</small>
            }
          </div>
        </li>
      }
    </ul>
  </section>
}

view Record(lines: List<record.Line>) {
  <section>
    <h3>"Answers and repairs"</h3>
    <ul class="record">
      for index, line in lines key index {
        <li>
          <div class="item">
            <p>
              {line.said}
              if not line.words.is_blank() {
                " His words: “" <bdi class="words">{line.words}</bdi> "”"
              }
            </p>
            <button
              class="small ghost"
              aria-label="Withdraw entry {index + 1}"
              on.click={desk.withdraw(index, line.said)}
            >
              "Withdraw"
            </button>
          </div>
        </li>
      }
    </ul>
  </section>
}

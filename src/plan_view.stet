// Shows a plan, for the user to take or leave.
import extra/term_ui as ui
import extra/tui { Run, Style }
import ./app { App }
import ./dose { Verdict }
import ./grid
import ./keys
import ./plan { Plan }
import ./summary { Summary }

const title = "Plan for the whole factory"

// This leaves the warnings at the foot of the screen in view.
const height: ui.Length = :percent(75)

pub fn dialog(edit state: App, plan: Plan) {
  lines = count_lines(plan) + [blank] + cut_lines(plan) + job_lines(plan)
  ui.dialog("plan", title, width: :fill, height: height, gap: 1, children: () => {
    ui.scroll_list("lines", lines.size, item: at => ui.styled_text([lines[at]]))
    if ui.is_pressed(:enter) { state.accept_plan(plan) }
    if ui.is_pressed(:escape) { state.cancel() }
    enter = if plan.cuts.is_empty() { "close" } else { "add the cuts" }
    keys.line([("Enter", enter), ("Esc", "close"), ("Arrows", "scroll")])
  })
}

const blank = Run { text: "" }

fn count_lines(plan: Plan) -> List<Run> {
  [Verdict.over, :within, :unmeasured].map(verdict => {
    (before, after) = (count(plan.before, verdict), count(plan.after, verdict))
    Run { text: "Jobs {verdict.name}: {before} before, {after} after" }
  })
}

fn count(results: [Summary], verdict: Verdict) -> Int {
  results.count(result => result.verdict == verdict)
}

fn cut_lines(plan: Plan) -> List<Run> {
  bold = Style { bold: true }
  if plan.cuts.is_empty() {
    return [Run { text: "There's nothing to cut.", style: bold }]
  }

  plan.cuts.map(cut => Run { text: cut.describe(plan.study.sheet), style: bold })
}

fn job_lines(plan: Plan) -> List<Run> {
  var lines: List<Run> = [blank]
  for job, result in plan.after {
    if result.verdict is :within { continue }
    status = if result.verdict is :over { "still over" } else { result.status[..] }
    lines.push(Run {
      text: "{plan.study.sheet.jobs[job].name} is {status}, at {result.dose}",
      style: grid.verdict_style(result.verdict),
    })
  }

  lines
}

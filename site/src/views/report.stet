// The list of findings.
import icons { Icon }
import ../editing
import ../rules/choosing { Key }
import ../rules/findings { Finding, Severity, listed }
import ../rules/rewriting
import ../rules/spots { Spot }
import ../session
import ./editor
import ./sharing

const spots_shown = 8

fn tally(findings: [Finding]) -> Text {
  problems = findings.count(finding => finding.severity != :note)
  if problems == 0 { "Nothing to fix" } else { "{problems.with_noun("thing", "things")} to fix" }
}

fn fill_in(choice: Size, keys: [Key]) {
  :reviewed(review) = session.outcome else return
  editing.rewrite(rewriting.add_branches(review.message, choice, keys))
}

pub view Report(findings: [Finding]) {
  <section class="panel report" aria-labelledby="report-title">
    <header>
      <h2 id="report-title" aria-live="polite">{tally(findings)}</h2>
      <button
        class="ghost small"
        disabled={findings.is_empty()}
        on.click={sharing.copy_findings(findings)}
      >
        <Icon name={icons.clipboard_list}/>
        "Copy findings"
      </button>
    </header>
    <ul tabindex="-1">
      if findings.all(finding => finding.severity == :note) {
        <li class="all-clear">
          <Icon name={icons.circle_check}/>
          <p>
            "No plural form is missing, and no placeholder is lost. The grammar is yours to judge."
          </p>
        </li>
      }
      for i, finding in findings key i { <FindingItem finding={finding}/> }
    </ul>
  </section>
}

view FindingItem(finding: Finding) {
  <li class="finding" data-severity={finding.severity.name}>
    <SeverityIcon severity={finding.severity}/>
    <div>
      <h3>{finding.title}</h3>
      <p>{finding.detail}</p>
      <div class="spots">
        for i, spot in finding.spots[..min(spots_shown, finding.spots.size)] key i {
          <SpotButton spot={spot}/>
        }
        if finding.spots.size > spots_shown {
          <span class="muted">"and {finding.spots.size - spots_shown} more"</span>
        }
        if finding.can_add and finding.choice is some(choice) {
          <button
            class="small ghost"
            data-tip="Starts from a copy of other, for you to reword"
            on.click={fill_in(choice, finding.lacks)}
          >
            <Icon name={icons.plus}/>
            "Add {listed(finding.lacks.map(key => key.label()))}"
          </button>
        }
      </div>
    </div>
  </li>
}

view SpotButton(spot: Spot) {
  <button
    class="small spot"
    on.click={match spot.destination {
      :row(target) => session.visit(target)
      :english_source(offset) => await editor.put_caret_at(:english, offset)
    }}
  >
    {spot.label}
  </button>
}

view SeverityIcon(severity: Severity) {
  <span class="severity" role="img" aria-label={severity.name}>
    match severity {
      :error => <Icon name={icons.octagon_x}/>
      :warning => <Icon name={icons.triangle_alert}/>
      :note => <Icon name={icons.info}/>
    }
  </span>
}

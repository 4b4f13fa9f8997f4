// What the desk sees of the simulation: the combinations that match a report, and those that don't.
import ../../share/advising
import ../../share/advising { Setting }
import ../../share/explaining
import ../../share/printing
import ../../share/printing { Settings }
import ../../share/report { Position, Report }
import ./drawings { FoldedDrawing, SheetDrawing }
import ./questions
import ./wording
import ./wording { choice_label_in }

pub view Explanations(report: Report, beside_match: view(Settings) = view(_settings) {}) {
  live matches = explaining.explanations(report)

  <section class="card stack" aria-label="Explanations">
    <h2 class="verdict">
      match @matches.size {
        0 => "None of the 8 combinations explains this sheet"
        1 => "1 of the 8 combinations explains this sheet"
        count => "{count} of the 8 combinations explain this sheet"
      }
    </h2>
    if @matches.is_empty() {
      <p class="muted">
        "Either the sheet was misread, or the driver is at fault. The nearest misses are below."
      </p>
    }
    for i, question in questions.for_desk(report) key i {
      <div class="alert warning">{question}</div>
    }
    deciding = explaining.deciding_positions(report).map(position => position.label.lower_ascii())
    if not deciding.is_empty() {
      <div class="alert">"To narrow it down, ask the customer about: {deciding.join(", ")}."</div>
    }
    for settings in @matches key settings {
      <Match report={report} settings={settings}>beside_match(settings)</Match>
    }
  </section>
}

view Match(report: Report, settings: Settings, children: view()) {
  changes = advising.changes(report, settings)
  numbering = report.numbering

  <article class="match">
    <SheetDrawing sheet={explaining.labeled_top_sheet(report, settings)}/>
    <div class="stack">
      <SettingBadges settings={settings} wrong={changes}/>
      <p class="advice">{wording.advice(report, settings)}</p>
      children()
    </div>
    <div class="folded">
      <small>
        "Folded as it is, the booklet reads like this. "
        <a href="/simulator?pages={report.page_count}&unnumbered_at_start={numbering.unnumbered_at_start}&unnumbered_at_end={numbering.unnumbered_at_end}&first_number={numbering.first_number}&wanted={report.binding.name}&binding={settings.binding.name}&flip_edge={settings.flip_edge.name}&stacking={settings.stacking.name}">
          "See the whole pile"
        </a>
      </small>
      <FoldedDrawing
        page_count={report.page_count}
        numbering={numbering}
        settings={settings}
        binding={report.binding}
      />
    </div>
  </article>
}

pub view SettingBadges(settings: Settings, wrong: [Setting] = []) {
  <p class="setting-badges">
    for setting in Setting.all key setting {
      <span class="badge" class.warning={wrong.has(setting)} title={setting.label}>
        {choice_label_in(settings, setting)}
      </span>
    }
  </p>
}

// The nearest misses come first, since they're the best clue to a fault in the driver.
pub view RuledOut(report: Report) {
  live misses = printing.combinations
    .filter(settings => not explaining.explains(settings, report))
    .sorted_by(settings => explaining.contradictions(report, settings).size)

  if not @misses.is_empty() {
    <details class="card" open={not explaining.is_explained(report)}>
      <summary>"{@misses.size} ruled out"</summary>
      <ul class="misses">
        for settings in @misses key settings {
          wrong = explaining.contradictions(report, settings)
          <li>
            <SettingBadges settings={settings}/>
            <SheetDrawing sheet={explaining.labeled_top_sheet(report, settings)} flagged={wrong}/>
            <small class="reason">{reason(wrong)}</small>
          </li>
        }
      </ul>
    </details>
  }
}

fn reason(wrong: [Position]) -> Text {
  if wrong.size == Position.all.size { return "Differs everywhere" }
  "Differs at {wrong.map(position => position.label.lower_ascii()).join(", ")}"
}

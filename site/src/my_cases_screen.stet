// The cases that the user has reported.
import widgets/relative_time { RelativeTime }
import ../../src/cases
import ../../src/cases { OwnCase }
import ./drawings { SheetDrawing }
import ./layout { Shell }
import ./wording { StatusBadge, title_of }

view MyCasesScreen() at "/cases" in Shell {
  live own_cases = await Server.cases.mine()

  <title>"My cases"</title>
  <header>
    <h1>"My cases"</h1>
    <a class="button primary" href="/report">"Report a booklet"</a>
  </header>
  if @own_cases.is_empty() {
    <div class="empty">
      <h2>"Did your booklet come out wrong?"</h2>
      <p>
        "Keep the pile as it is. Tell us the page numbers on its top sheet, and we'll work out which setting to change."
      </p>
    </div>
  }
  <ul class="tiles">
    for case in @own_cases { <CaseTile case={case}/> }
  </ul>
}

view CaseTile(case: OwnCase) {
  <li class="card stack case-tile">
    <SheetDrawing sheet={case.report.sheet}/>
    <div>
      <a class="case-title" href="/cases/{case.number}">{title_of(case.report)}</a>
      <p class="muted">
        "#{case.number} · {case.report.printer} · "
        <RelativeTime at={case.opened_at} is_past={true}/>
      </p>
    </div>
    <div><StatusBadge status={case.status} is_own={true}/></div>
  </li>
}

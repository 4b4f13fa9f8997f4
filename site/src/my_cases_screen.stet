// The cases that the user has reported.
import widgets/relative_time { RelativeTime }
import ../../src/cases
import ./layout { Shell }

view MyCasesScreen() at "/" in Shell {
  live own_cases = await Server.cases.mine()

  <title>"My cases"</title>
  <header>
    <h1>"My cases"</h1>
    <a class="button primary" href="/report">"Report a booklet"</a>
  </header>
  <ul class="list">
    for case in @own_cases {
      <li>
        <div>
          <span class="case-title">
            "{case.report.page_count.with_noun("page", "pages")}, bound on the {case.report.binding.name}"
          </span>
          <small>
            "#{case.number} · {case.report.printer} · "
            <RelativeTime at={case.opened_at} is_past={true}/>
          </small>
        </div>
      </li>
    }
  </ul>
}

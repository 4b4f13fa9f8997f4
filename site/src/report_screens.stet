// The screens for reporting a booklet, and for correcting the report.
import drafts
import editing
import editing { Draft }
import router
import ../../share/report { Mark, Page, Report, Sheet }
import ../../src/cases
import ./layout { Shell }
import ./report_fields { ReportFields }

view NewReportScreen() at "/report" in Shell {
  var draft = Draft<Report>.blank().preset((edit report) => expect_page_numbers(edit report.sheet))

  <title>"Report a booklet"</title>
  <form
    class="report-form"
    edits={edit @draft}
    key={1}
    on.submit={
      number = await Server.cases.open(form)
      router.push("/cases/{number}")
    }
  >
    <hgroup>
      <h1>"Report a booklet"</h1>
      <p>"Have the misprinted pile beside you, just as it came out. One sheet is all we need."</p>
    </hgroup>
    <drafts.Autosave name="report"/>
    <ReportFields report={edit @draft}/>
    <footer><button class="primary">"Send report"</button></footer>
  </form>
}

view CorrectionScreen(number: Int) at "/cases/{number}/correct" in Shell {
  live file = await Server.cases.show(number)
  var draft = Draft.of(@file.report)

  <title>"Correct case {number}"</title>
  <form
    class="report-form"
    edits={edit @draft}
    key={number}
    on.submit={
      await Server.cases.correct(number, form)
      router.push("/cases/{number}")
    }
  >
    <hgroup>
      <h1>"Correct the report"</h1>
      <p>
        "Any diagnosis that hasn't been sent is withdrawn. Changing anything but the printer model also takes a sent answer off case #{number}, and it will be looked at afresh."
      </p>
    </hgroup>
    <drafts.Autosave name="correction"/>
    <ReportFields report={edit @draft}/>
    <footer>
      <button
        type="button"
        on.click={
          form.reset()
          router.push("/cases/{number}")
        }
      >
        "Cancel"
      </button>
      <button class="primary">"Save correction"</button>
    </footer>
  </form>
}

// Most positions have a page, so each starts out asking for its number.
fn expect_page_numbers(edit sheet: Draft<Sheet>) {
  expect_page_number(edit sheet.front_left)
  expect_page_number(edit sheet.front_right)
  expect_page_number(edit sheet.back_left)
  expect_page_number(edit sheet.back_right)
}

// Only `set` can choose a case, and it needs a whole page, so the number is cleared afterward.
fn expect_page_number(edit mark: Draft<Mark>) {
  mark.set(:page(Page { number: 1 }))
  editing.enter(edit mark.page.number, "")
}

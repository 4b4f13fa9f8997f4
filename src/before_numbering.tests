// Starts this build on a data folder that the last one without numberings (commit 085c52c) wrote,
// in a scene. Ann reported three cases there, and Mika passed on one, answered one and drafted one.
// A test's client would repeat that scene's idempotency keys, so these save only through the page.
import test_tabs { css }
import server/scenarios { wait }
import ../share/report { report_of }
import ./account { signed_in }
import ./helpers { file_of, long_edge, proposal }
import ./main { play_on }
import ./workflow { Diagnosis }

with scenarios, test_tabs

const first_log: [u8] = embed "before_numbering/state.0"
const second_log: [u8] = embed "before_numbering/state.1"

const passed_on = 1001
const answered = 1002
const drafted = 1003

fn play_on_old_data(scene: fn()) {
  play_on([("data/state.0", first_log), ("data/state.1", second_log)], () => {
    wait(1h)  // The clock starts where it did when the data was saved.
    scene()
  })
}

fn saved_diagnosis() -> Diagnosis {
  Diagnosis { report: report_of(8, :left, "8 1 7v 2v"), used: long_edge, remark: "" }
}

test "an old case that was with the engineers still is, and now has a question" {
  play_on_old_data(() => {
    mika = signed_in("mika")
    file = file_of(mika, passed_on)
    expect file.status is :with_engineers and file.report == report_of(16, :left, "14 ? ? 13")
    expect file.history.map(entry => copy entry.deed) == [:reported(file.report), :escalated]
    tab = mika.open_tab("/cases/{passed_on}")
    expect tab.texts(css(".verdict")) == ["None of the 8 combinations explains this sheet"]
    expect tab.texts(css(".alert")) == [
      "Worth asking the customer first. Does the numbering start later? The sheet would fit a document with 2 unnumbered pages at the start.",
    ]
  })
}

test "an old case that was answered shows the same answer" {
  play_on_old_data(() => {
    ann = signed_in("ann")
    file = file_of(ann, answered)
    expect file.status is :answered and file.answer == saved_diagnosis()
    tab = ann.open_tab("/cases/{answered}")
    expect tab.texts(css(".headline")) == ["Change 1 setting, and print again"]
    expect tab.texts(css(".instruction"))
      == ["Just check it", "Change from “Long edge”", "Just check it"]
    expect tab.texts(css(".detail")) == ["Set flip edge to “Short edge”."]

    // The form gives back just what was saved, so it can't withdraw the answer by itself.
    tab.click("Correct the report")
    tab.click("Save correction")
    expect tab.screen().contains("Nothing in the report has changed.")
  })
}

test "an old draft can be sent" {
  play_on_old_data(() => {
    mika = signed_in("mika")
    expect proposal(mika, drafted).value.draft?.diagnosis == saved_diagnosis()
    mika.open_tab("/cases/{drafted}").click("Send diagnosis")
    expect file_of(signed_in("ann"), drafted).answer == saved_diagnosis()
  })
}
